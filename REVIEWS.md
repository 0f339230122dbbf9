# Reviews

## 2027-01-08, of 15a0f3c

No bug found.

### What I tried

Willingness is 65, 40 and 2 unless it's given, and counts are Generous, Fair, Cheat.

On the built page in Chromium, with a software GPU that mostly drew nothing:

- The ticket's cases 3 and 4, which the tests run without the page. Case 3 left 256, 476, 654. Case 4 died out, with 9,240 rotted.
- Harvest as the page opens, in a paused dish, among crawling slugs, with 10,000 spores, and over a hundred times in one dish. The shortcuts and Tab still work once the button is disabled. At 122 generations the page fell from 41 frames a second to 31.
- A record of 13 generations, scrolled 7 pixels at a time, in eight windows from 640 by 300 to 1920 by 1080, and phones among them. No row was in sight without its generation's number.
- Fourteen odd numbers in the form, such as `1,000`, `1.000`, `1e2`, `-0` and full-width digits. Each was read rightly or refused.
- A drag that ends off the dish, and opening the guide while the mouse or Space is held. No tool stayed on.

On the simulation alone, built as a program:

- Sixteen dishes with random tools, sliders, food switches and 98 harvests. None panicked, each harvest left just the next founders, and every dish ended its generation once it was left alone.
- Willingness of 0 and of 100, one founder, 30 generations in dish 9,999, and the guide's experiments on invading and on kin. README.md's figures for the usual dish and for 30% each still hold.
- Equal strains from 1,000, 3,300 and 5,500 spores each, in 79 or more dishes. The mean shares of Joined were all within 0.2 points of a third.

### For the owner to decide

1. **Should the cells that a harvest washes away count as Joined and Trail?** Start 100, 100, 100, pause when Crawl is the main stage and one stalk has stood, and press Harvest. Joined goes from 361 to 8,785, and Trail from 18 to 8,442, under the title "Fates in the slugs that have fruited". The ticket for the record had those counts "from the slugs that fruited in it", and SPEC.md gives every cell that joins a fate. A footnote explains it, but the saved file has only `touched`. A student who plots Stalk over Joined gets 3.5% for the Generous, whose willingness is 65%.
2. **Should a reload warn of a record that hasn't been saved?** End a generation and reload. Nothing asks, every run's record is gone, and Save is disabled. README.md says so, and the page doesn't. Thirty generations take about 50 minutes.
3. **Should a swipe that misses the dish touch an experiment?** At 360 by 740, start one and swipe up from the picture's dark corner, as if to scroll to the record. The page doesn't scroll, and the generation is marked as touched, since Lamp is the tool that the page opens with. README.md says to pick Move.
4. **Should Sow say when it has stopped working?** Pause, and scribble Generous until the dish has 10,000 spores, which took fewer than 110 strokes. Sow a dab of Fair in the middle, and press Harvest. The survivors are 10,000, 0, 0. The limit is deliberate, but neither the page nor README.md gives it.
