# Who Becomes the Stalk

This is a dish of some ten thousand social amoebas, on which a biology student can run experiments about cheating. It's a web page, written in Stet and drawn by WebGPU.

The amoebas graze alone until the food runs out. Then they relay spiral waves of signal, stream into mounds, and crawl off as slugs. Each slug rises as a stalk of dead cells with a head of spores, which found the next generation about a minute and a half after the last.

Three colored strains differ in their willingness to serve in the stalk, which starts at 65% for Generous, 40% for Fair and 2% for Cheat. Cheats gain in the first two generations. From the third or so, many slugs have too few servers and buckle. Cheats then stay at about half of the living, and the generous mostly at a tenth to a quarter. The numbers are chosen to tell that story in minutes, and aren't measurements.

## Running it

    stet run      # serves the page at http://127.0.0.1:8080
    stet prove    # proves the claims, in under a minute
    stet test     # takes about half an hour. Add --scripts for test/browser.py

Open the page in a browser that has WebGPU, and a dish is already running. You can **Feed** or **Starve** any part of it, lead slugs with the **Lamp**, **Sow** any strain, or **Harvest** the spores to end a generation now. Zoom in to see single cells, and point at a mound, a slug or a stalk to see who's in it. The notebook beside the dish has the charts, the sliders for willingness, the food switch, the table of fates and the record. **Guide** lists the keys, and suggests experiments.

## An experiment, from the form to the file

Do cheats do worse when each strain lives among its own kin? A few founders grow into separate patches and many founders mix, so compare the two on a page that has just opened.

1. Press **Experiment**. Enter 5 Generous, 0 Fair and 5 Cheat founders, and 1 generation. Leave the willingness at 65%, 40% and 2%, the dish number at 1, and wild spores off.
2. Press **Start**, and leave the dish alone until the page says "The experiment has finished". That takes about two minutes, or less with **Faster**.
3. Press **Experiment** again, and do the same with 1,000 Generous, 0 Fair and 1,000 Cheat founders.
4. Press **Save**, which downloads who-becomes-the-stalk.csv:

```
run,dish,wild,generation,strain,willingness,founders,joined,stalk,spores,rotted,trail,survivors,stood,buckled,touched
2,1,no,1,Generous,65,5,6114,3776,2090,9,248,1764,19,6,no
2,1,no,1,Fair,40,0,0,0,0,0,0,0,19,6,no
2,1,no,1,Cheat,2,5,3067,54,2895,1596,118,311,19,6,no
3,1,no,1,Generous,65,1000,5785,3654,1918,16,213,303,29,1,no
3,1,no,1,Fair,40,0,0,0,0,0,0,0,29,1,no
3,1,no,1,Cheat,2,1000,5894,98,5577,68,219,779,29,1,no
```

Among kin, in run 2, the cheats left 311 survivors to the generous strain's 1,764, and over half of their spores rotted. Mixed in, in run 3, they left 779 to 303. If the opening dish ended a generation before you pressed Start, the file has its lines too, as run 1.

Each line is about one strain in one generation. The notebook's record shows the same counts for the current dish.

| Column | What it means |
|-|-|
| run | The opening dish is run 1, and each Start, Run again or New dish begins the next. |
| dish | This is the dish number, which fixes the luck. |
| wild | This says whether wild spores come with each lawn after the first. |
| generation, strain | These say which generation and strain the line is about. |
| willingness | This is the strain's willingness to serve as the generation began, in percent. |
| founders | These cells were alive as the generation began. |
| joined | These cells joined a slug that fruited, or a mound or a slug that a harvest washed away. It equals stalk + spores + trail. |
| stalk | These cells served in a stalk. |
| spores | These cells became spores. |
| rotted | This is the part of `spores` whose stalks buckled. It leaves out spores that dried out or slept too long. |
| trail | These cells fell off a slug, or were in a mound or a slug that a harvest washed away. |
| survivors | These spores were alive as the generation ended. They can include founders that never hatched, even if every stalk buckled. |
| stood, buckled | These count the generation's stalks, and are the same for each strain. |
| touched | This says whether Feed, Starve, Lamp, Sow, Harvest, a slider or the food switch was used in the generation. |

## The rules

### Signals

- A starving cell relays a pulse only when the signal under it is rising and strong enough, and its own rest has ended. A wave has to start somewhere, so a rested mound or a rested, very hungry cell may also pulse unprompted.
- A pulse begins a full rest, which nothing shortens. An amoeba or a mound adds signal only where it stands, and only during its pulse.
- A daughter or a hatchling starts rested, but a daughter is too well fed to pulse before her mother's rest has ended. A slug leaves no cell behind until a full rest after it formed.
- Cells crawl toward pulses. Waves run one way, and curl into spirals when they're cut, as Starve can do. Dew is aimed at the first waves of each famine to cut them. The cells of the opening dish and of New dish start partway through their rests, so that spirals are already turning.

### Slugs and stalks

- Every cell that joins a slug becomes exactly one stalk cell or one spore, unless it's left on the trail. As it joins, it draws whether it will serve, with its strain's willingness as the chance.
- Slugs crawl toward the lamp, and fruit sooner beneath it.
- A stalk stands just when at least a quarter of its cells serve, and then releases all of its spores. Otherwise it buckles, and they rot where they fall. They're counted as rotted as soon as it fruits.
- The larger the share that served, the fewer of a stalk's spores dry out in the air, and none does from 52% up.
- A starving cell that joins nothing dies, as does a straggler that finds no food.

### Strains, spores and crowding

- Strains differ in nothing but their willingness, and how the dish starts or is sown. A cell and its offspring keep their strain. If the strains are equally willing, wild spores draw their shares toward a third each, and chance moves them about.
- With wild spores off, a strain that has no living cell never appears unless it's sown.
- A spore hatches on food, and dies if it sleeps for five minutes.
- No spore lies where food can't reach it. Food can't be spread on a thin rim inside the wall, so a spore that's blown or sown there rests a little further in. A fresh lawn can still leave a small gap at the wall, and a spore in it waits for the next.
- While there are 14,000 loose amoebas or more, no spore hatches and no cell divides. Crowding does nothing else, so a slug's stragglers can take the count higher.
- Sow adds nothing while the dish has 10,000 spores.

### Generations

- A generation ends by itself when its lawn has grown, no amoeba, mound or slug is left, every stalk is spent, and no spore is in the air or on enough food to hatch. None ends while the food switch is off.
- The next begins at once, with a fresh lawn. Unless an experiment does without them, 15 wild spores of each strain come with it, however many the dish has. Its founders are those and the last one's survivors.
- **Harvest** ends a generation at once. Its survivors are the spores that lie in the dish, are in the air, or are on a stalk that can stand, and those that haven't landed run their usual risk of drying out. They're scattered over a clean dish, and start their five minutes afresh.
- A harvest washes away everything else but the lamp, including the food, the signal and the dew. The cells of a mound or a slug that it washes away count as Joined and Trail in that generation, and as no stalk.
- Harvest works in a paused dish, which stays paused. It's disabled while a lawn is growing, while the food switch is off, and in a finished dish.

### Experiments and runs

- An experiment starts from a clean dish with a growing lawn, and exactly its founders as scattered spores. It has 0 to 1,000 of each strain and at least one in all, a dish number from 1 to 9,999, and 1 to 30 generations.
- It finishes when its last generation ends. It dies out if an earlier one leaves no survivor and wild spores are off. Either way no lawn comes, the dish stands still, and tools do nothing. The opening dish and **New dish** always have wild spores, and never finish.
- The same setup and willingness give the same record if the run is untouched, whatever the speed, pauses, zoom, frame rate or earlier runs.
- The form's sliders follow the notebook's, but reach no dish until Start. So filling in the form, or canceling it, doesn't touch the dish that's running.
- **Run again** restarts the dish with the sliders as they now stand. It unpauses, and puts the food switch as it was when that dish began. New dish leaves the pause and the switch as they are.
- The dish moves on in ticks, 20 to the second, and **Faster** triples that. A frame runs at most three ticks, so Faster gains less below 20 frames a second.

### The record

- A dish's generations, with the unfinished one, sum to its table of fates. A generation's record never changes once the next has begun.
- Any dab of Feed, Starve, Lamp or Sow touches a generation, even one that misses the dish. To point with a finger and leave no mark, pick **Move**.
- Any of the record's rows that are in sight have their generation's heading above them.
- Whatever "Share of the living" draws past a generation's line is from after that line, even in a paused dish, so a harvest shows as a step. A generation that's too short for its number on the charts has just its line.
- **Save** downloads every generation that has ended since the page opened, in order of run, generation and strain. The file's lines end in a line feed.
- Records last only until the page is reloaded, closed or left. The browser asks first, just while any experiment has an ended generation that hasn't been saved. The opening dish and New dish give no reason to ask, even when they're run again, and nothing within the page asks. Records count as saved once Save is pressed, since a page isn't told if a download is canceled.

### Mouse, finger and keys

- The page opens with the dish filling the picture. **Show all**, or zooming out by any means, shows the whole dish and the whole of any stalk, in a window of any shape. When it's zoomed in, dragging reaches any stalk's head.
- Dragging with the right button looks around, whatever the tool. It opens no menu on the dish, and elsewhere the browser's menu is left alone.
- With no mouse, you can tab to the dish, aim with the arrow keys, and hold Space to press.
- A finger's tool waits a fifth of a second, or until it's lifted, in case it's the start of a pinch. A second finger that comes later still zooms, but the first has left a dab.
- A tap, a sideways drag, the mouse and the keys set a slider. A swipe that goes mostly up or down only scrolls, as does a finger that stops a gliding page, and neither touches the generation or changes a willingness, even for a moment. A finger's first 16 pixels decide which it is, so a tap counts when it's lifted, and a drag may then stray up or down.
- After a click or a tap that closes the form or the guide, even one outside them, another press within half a second and 30 pixels does nothing, whatever lies beneath and however long it's held. No press is dropped after a key that closes them.
- The table of fates fits a phone 360 pixels wide and a window of 1280 by 720, even with counts in the millions. The record fits with five digits, and scrolls sideways past that.

## What's proved, and what's only tested

The proofs are about the dish and its counts. **All that the page shows, saves or does with your input is only tested,** and so is any rule that the middle column doesn't give.

| Subject | Proved | Only tested |
|-|-|-|
| Signals | In its own tick, an amoeba pulses for just the two reasons given. An amoeba or a mound keeps its rest, and adds signal only as the rules say. The compiler checks that nothing else listens, calls or adds signal. Daughters and stragglers can't dodge a rest. | The world gives each cell one tick at a time, never resets a rest, and spreads and wipes the signal rightly. |
| Fates | Each cell that joins has exactly one fate, and none is lost or changes strain in a step from the agar to a stalk. It serves just if its draw is below its strain's willingness. | The draw is fair, every slug fruits in the end, and no loose cell is lost between the steps of a tick. |
| Stalks and spores | A stalk stands just when a quarter or more serve. It then releases each spore once, and otherwise none. A loose spore stays one or hatches as one amoeba of its strain, unless it dries out or sleeps too long. | Spores hatch on food, and dry out at the given rates. |
| Strains | Dividing and hatching keep a strain. Each lawn after the first brings exactly 15 of each, or none. With wild spores off, no tick, harvest or tool brings back a lost strain, except by sowing it. | Nothing else favors a strain, and cheats prosper and then run short of stalks. |
| Crowding | Neither hatching nor dividing takes the count past 14,000, and hatching changes no other amoeba. | Cells do divide and hatch while there's room, a crowded tick removes no living cell, and Sow keeps to its limit. |
| Generations | The step that ends one never does so while food is off, a lawn is growing, an amoeba, a mound or a slug is left, or a spore is in the air or on food. Its survivors are the spores in the dish. With any wild ones they're the next founders, and a lawn is started unless the dish finishes. | Generations do end, they wait for their stalks, and a lawn grows once it's started. |
| Harvest | It acts just when it's allowed, ends the generation as touched, and leaves only the survivors and wild spores alive. It keeps the loose spores that weren't going to dry out, and gains at most those on stalks that can stand. It adds nothing to Stalk, Spores or Rotted. | A stalk's spores survive at their usual rate, the agar is washed, and the survivors are scattered. |
| Experiments | One starts with exactly its founders, and finishes just when and why the rules say. No tick or tool changes it after that. | An untouched run repeats exactly, and the example above saves the lines that are shown. |
| The record | At every point, each cell that has joined is in a mound, a slug or the table of fates. The table counts just what fruited or was washed away, Rotted is exact, and the generations sum to it. Earlier generations never change. Every tool but Move touches a generation, and Move doesn't. | The totals of stalks, the recorded willingness, the opening dish's founders and the generation that a slug counts in are right. A slider or the switch touches a generation, the mark stays, and nothing else makes one. |

- The proofs take some numbers from the code, so only tests fix a spore's five minutes, the signal's threshold, the lengths of a rest and a pulse, and how rare an unprompted pulse is.
- That no spore lies where food can't reach it isn't proved, but is checked whenever a spore is made or moves.
- The page isn't proved never to panic. Indexes and sums are guarded as it runs, and the proofs are about calls that return.
- The page's tests have run only in Chromium, with a software GPU and emulated touch. So runs haven't been compared between browsers, and nothing has been tried on a real phone, whose browser may close a tab without asking.

## The code

The code is in site/src. rules/ has the rules for pulses, fates and the record, life/ has the simulation, picture/ has the shaders, and page/ has the controls and the notebook. Start with life/world.stet and its parts in life/world/, which move everything on the CPU, and picture/scene.stet, which draws it. app.stet joins the two. Each claim stands beside the code that it's about, and AGENTS.md says where the tests are.

The page uses Stet's look, icons, dialog, form checks, shortcuts, data table and gestures, and extra/zoomable's rules and buttons. Stet has no part for charts, so they're plain SVG. These parts are left out:

- The `Zoomable` view moves the picture on a drag, where this page uses a tool, and the camera has to zoom for cells to stay sharp.
- Tooltips aren't needed, since each button has a label and the tool's hint always shows.
- A `GroupedTable`'s headings keep to the columns, and a generation's stalks belong to none, so the record has headings of its own.
- The router could ask before the page is left, but would take over the scroll position of a page that has no links.
