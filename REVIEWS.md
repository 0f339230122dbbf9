# Reviews

## 2027-01-08, of 15a0f3c

No bug found.

### What I tried

Willingness is 65, 40 and 2 unless it's given, and counts are Generous, Fair, Cheat.

On the built page in Chromium, with a software GPU that mostly drew nothing:

- The ticket's cases 3 and 4, which the tests run without the page. Case 3 left 256, 476, 654. Case 4 died out, with 9,240 rotted.
- Harvest as the page opens, in a paused dish, among crawling slugs, with 10,000 spores, and over a hundred times in one dish. The shortcuts and Tab still work once the button is disabled. At 122 generations the page fell from 41 frames a second to 31.
- A record of 13 generations, scrolled 7 pixels at a time, in eight windows from 640 by 300 to 1920 by 1080, and phones among them. No row was in sight without its generation's number.
- Fourteen odd numbers in the form, such as `1,000`, `1.000`, `1e2`, `-0` and full-width digits. Each was read rightly or refused.
- A drag that ends off the dish, and opening the guide while the mouse or Space is held. No tool stayed on.

On the simulation alone, built as a program:

- Sixteen dishes with random tools, sliders, food switches and 98 harvests. None panicked, each harvest left just the next founders, and every dish ended its generation once it was left alone.
- Willingness of 0 and of 100, one founder, 30 generations in dish 9,999, and the guide's experiments on invading and on kin. README.md's figures for the usual dish and for 30% each still hold.
- Equal strains from 1,000, 3,300 and 5,500 spores each, in 79 or more dishes. The mean shares of Joined were all within 0.2 points of a third.

### For the owner to decide

1. **Should the cells that a harvest washes away count as Joined and Trail?** Start 100, 100, 100, pause when Crawl is the main stage and one stalk has stood, and press Harvest. Joined goes from 361 to 8,785, and Trail from 18 to 8,442, under the title "Fates in the slugs that have fruited". The ticket for the record had those counts "from the slugs that fruited in it", and SPEC.md gives every cell that joins a fate. A footnote explains it, but the saved file has only `touched`. A student who plots Stalk over Joined gets 3.5% for the Generous, whose willingness is 65%.
2. **Should a reload warn of a record that hasn't been saved?** End a generation and reload. Nothing asks, every run's record is gone, and Save is disabled. README.md says so, and the page doesn't. Thirty generations take about 50 minutes.
3. **Should a swipe that misses the dish touch an experiment?** At 360 by 740, start one and swipe up from the picture's dark corner, as if to scroll to the record. The page doesn't scroll, and the generation is marked as touched, since Lamp is the tool that the page opens with. README.md says to pick Move.
4. **Should Sow say when it has stopped working?** Pause, and scribble Generous until the dish has 10,000 spores, which took fewer than 110 strokes. Sow a dab of Fair in the middle, and press Harvest. The survivors are 10,000, 0, 0. The limit is deliberate, but neither the page nor README.md gives it.

## 2027-01-08, a second review, of af86b05

Two bugs found. Willingness is 65, 40 and 2, wild spores are off, and counts are Generous, Fair, Cheat.

### Bugs

1. **Some spores that are sown at the wall never hatch, and a dish that has only those runs through its generations in seconds.**
   - Input: at 1280 by 720, start 0, 0, 300 for 10 generations, and pause at once. Pick Sow, with Cheat, and drag once around the inside of the wall, 326 pixels from the picture's middle. Go on, and leave it alone.
   - Right: the dish dies out within a few generations, as it does in generation 1 with no sowing. No stalk can stand, and a spore inside the dish should hatch once a lawn covers the dish. The hint says "They hatch where there's food", and the record is there to say what each generation did.
   - Seen: in dish 1, generation 2 left 7 survivors, which lay at the wall beside a full lawn and never hatched. Generations 3 to 10 each ended after about 2.3 seconds. The page said "The experiment has finished. It ran for 10 generations", with Cheat at 100% of the living, so it answers the guide's "Can cheats live alone?" with yes. Save has eight untouched generations in which nothing happened, such as `2,1,no,3,Cheat,2,7,0,0,0,0,0,7,0,0,no`.
   - It happened in each of dishes 1 to 6, with 4 to 9 such spores. A quarter of the wall was enough in four of eight dishes on the simulation alone, but not in my one try on the page. Nor did it show on the page after separate dabs, a stroke across the dish, or ten seconds at one spot.
2. **On a phone, scrolling past the sliders changes the running experiment.**
   - Input: at 360 by 740 with touch, start 100, 100, 100 for 2 generations. Scroll down to the sliders, and swipe straight up from the middle of Cheat's track, as if to go on to the record.
   - Right: the page scrolls, and nothing else changes. The survivors are 263, 458, 677 and then 26, 69, 146, as for any run that's left alone.
   - Seen: the page scrolled, and Cheat's willingness jumped from 2% to 50%. Generation 1 was touched, and the survivors were 1,018, 1,641, 1,513 and then 961, 2,565, 2,003. Run again kept the 50%. At 360 by 640 the form scrolls too, and the same swipe there started an experiment at 50%.
   - This was Chromium's emulated touch, and not a real phone. A bare slider on a blank page does the same there.

### What else I tried

On the built page in Chromium, with drawing turned on for the pictures that I looked at:

- Four generations of 270, 0, 30 in dish 7, through a crash of the GPU's process, a frozen tab, two resizes and a canceled form. The page's record, the saved file and a native build of the simulation had the same counts. A Save partway had just the generations that had ended.
- The form in German, French and Arabic browsers, with five bad fields at once, with Enter held, and with shortcuts pressed inside it. No number was misread, though German and French refuse `1,000`, which is how the form itself writes its limit.
- Three fingers, a canceled touch, two fingers on one point, and opening the guide under a finger. No tool stuck or stopped working.
- Phones on their sides, and windows from 1 by 1 to 3840 by 2160 at triple density.

On the simulation alone:

- One founder in each of the 9,999 dishes. No generation ended as soon as its lawn had grown.
- Whole runs of 1, 0, 0 in 150 dishes, 0, 0, 1,000 in 60, and 5, 0, 5 in 40. Each finished, and I saw no spore lying outside the wall.

### For the owner to decide

1. **Should the second click of a double click reach the dish?** At 1280 by 720, double-click Start. The form closes, the second click shines the lamp, and generation 1 is saved as touched. A double click on Cancel does that to the experiment that's running. With 100, 100, 100 among crawling slugs, it changed the survivors from 263, 458, 677 to 255, 463, 639. README.md says that canceling doesn't touch it.
2. **Should the record say that survivors can be founders that never hatched?** Start 0, 0, 1,000 and leave it alone. In generation 1 no stalk stands, and Spores and Rotted are both 9,926, yet there are 5 survivors, which found a whole second generation. All 60 dishes had some, up to 13. That fits the footnote's "spores alive at its end", but a student could read it as spores that got away from a buckled stalk.
