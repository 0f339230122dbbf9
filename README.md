# Who Becomes the Stalk

A dish of some ten thousand social amoebas, written in Stet and drawn by WebGPU. They graze alone until the food runs out. Then they relay spiral waves of signal, stream into mounds, and crawl off as slugs. Each slug rises as a stalk with a head of spores, which found the next generation about a minute and a half after the last.

Three colored strains differ in their willingness to serve in the stalk. Cheats gain in the first two generations. From the third or so, many slugs have too few servers and buckle, and the cheats' rise is checked. They go on at about half of the living, and the generous mostly stay at a tenth to a quarter.

- **Feed** or **starve** any part of the dish. Wiping through a wave cuts it, and its ends curl into spirals.
- Lead slugs with the **lamp**. They fruit sooner beneath it.
- **Sow** any strain, and set how willing each one is.
- **Zoom** in to single cells, or point at a mound, a slug or a stalk to see who's in it.
- Drag with the right button to look around, whatever the tool. On the dish it opens no menu, and elsewhere the browser's menu is left alone.
- Read the charts and the table of fates, pause, run at triple speed, or start a new dish.
- Set up an **experiment** with founders of your choice, and **run it again**. The notebook has the record of each generation, and **Save** downloads them all as CSV.
- **Harvest** the spores, to end a generation now.
- With no mouse, tab to the dish, aim with the arrow keys, and hold Space to press.

To run it:

    stet run      # serves it at http://127.0.0.1:8080
    stet test     # takes about twenty-five minutes, since the page's tests draw in software. Add --scripts for test/
    stet prove

## The rules

The dish moves on in ticks, 20 to the second. The proofs are about the dish and its counts. That the page shows and saves those counts rightly is only tested. The proofs also take some numbers from the code, so only tests fix them: the five minutes that a spore can sleep, the signal's threshold, the lengths of a rest and a pulse, and how rare an unprompted pulse is.

### Every cell that joins a slug becomes exactly one stalk cell or one spore, unless it's left on the trail

A stalk buckles if under a quarter of its cells serve. The rest are still its spores, but they rot where they fall. So the table has Joined = Stalk + Spores + Trail, and Rotted is a part of Spores. It's counted with the slug's other fates, and a spore that dries out or sleeps too long isn't in it. A mound or a slug that a harvest washes away never fruits, so all of its cells count as left on the trail.

These are proved:

- When a slug fruits, each cell that joined it has exactly one of those three fates, and nothing is made from a cell that didn't join. The stalk has only cells that were willing, and the spores only those that weren't. (rules/fates.stet)
- At every point in any run, each strain's cells that have ever joined are all counted in a mound, in a slug or in the table of fates. So a slug can't vanish. (the claims on `World`, in life/world.stet)
- The table counts every slug that has fruited, whether its stalk stood or buckled. It counts the cells of any mound or slug that a harvest washed away as Trail, and it counts nothing else. For each strain, Joined = Stalk + Spores + Trail. (life/world.stet, rules/ledger.stet)
- Each strain's Rotted is exactly its spores from the stalks that have buckled, and so is never more than its Spores. (life/world.stet, rules/ledger.stet)
- No strain gains or loses a cell in the steps that pass cells from the agar to a mound, to a slug, and on to the trail or a fruiting body. (life/world.stet, life/mound.stet)
- As a cell joins, it's willing to serve just if a number that it draws is below its own strain's willingness. That the draw is fair, so that about 65% serve at a willingness of 65, is only tested. (life/mound.stet, rules/fates.stet)
- A stalk stands just when at least a quarter of its cells serve. One that stands releases each of its spores once, in its own strain, before it's gone. One that can't stand releases none. (rules/fates.stet, life/stalk.stet, life/world.stet)
- A loose cell keeps its strain as it crawls, is towed and divides, and so does its daughter. (life/amoeba.stet)
- A loose spore stays one, or hatches as one amoeba of its own strain, unless it dries out in the air or sleeps for five minutes. (life/world.stet)

The proofs follow loose amoebas and spores through those steps one at a time, and not through a whole tick. So it's only tested that none is lost between the steps, that a spore hatches on food, how many dry out, and that every slug fruits in the end.

### A cell relays a pulse only when the signal is strong enough and its own rest has ended

These are proved:

- In its tick, a rested amoeba begins a pulse for just two reasons. Either it's starving, and the signal under it is rising and has reached the threshold. Or it's very hungry, and makes a rare random draw in which the signal has no say. (life/amoeba.stet)
- A pulse begins a full rest. Nothing that the cell hears or eats shortens that, and nor does dividing or being towed. A daughter is born silent, and too well fed to pulse before her mother's rest has ended. A slug leaves no cell on its trail until a full rest has passed since it formed. (rules/relay.stet, life/amoeba.stet, life/slug.stet)
- An amoeba or a mound adds signal where it stands in each tick of its pulse, and at no other time or place. (life/amoeba.stet, life/mound.stet)
- The compiler checks that cells listen, call and add signal only in an amoeba's or a mound's own tick. (app.stet, life/agar.stet)

These proofs are about one tick of one cell. It's only tested that the world gives each cell one tick at a time, never resets its rest between ticks, and spreads and wipes the signal as it should.

### A generation ends once all is still, and an experiment runs for a set number of them

Unless it's harvested, a generation ends when its lawn has grown, no amoeba, mound or slug is left, every stalk is spent, and no spore is in the air or on enough food to hatch. The next begins at once, with its lawn. While fresh food is switched off, none ends.

An experiment starts from a clean dish with a growing lawn and exactly its founders, as scattered spores: 0 to 1,000 of each strain, and at least one in all. Its dish number, from 1 to 9,999, fixes the luck. It finishes when the last of its 1 to 30 generations ends, or sooner if one ends with no survivor and wild spores are off. Then no lawn comes, the dish stands still, and tools do nothing. The opening dish and New dish keep their wild spores, and never finish.

These are proved:

- The step of a tick that ends generations never does so while fresh food is off, a lawn is growing, an amoeba, a mound or a slug is left, or a spore is in the air or on enough food. A lawn is started for the next generation, and none is if the dish has finished. (life/world.stet)
- An experiment starts with exactly its founders alive, all as spores, and its record says so. (life/world.stet)
- A dish finishes just when its last generation ends, or when one ends with no survivor and wild spores are off. It gives the right reason. (rules/record.stet)
- No tick or tool changes a finished dish. (life/world.stet, page/tools.stet)

It's only tested that generations do end, that they wait for their stalks, that a lawn grows once it's started, and that the form refuses bad numbers and passes good ones on to the dish.

### A harvest ends a generation at once

Harvest marks the generation as touched. Its survivors are the spores that lie in the dish, are in the air, or are on a stalk that can stand, and those that haven't landed run their usual risk of drying out. The dish is washed clean, and the survivors are scattered over it as an experiment's founders are. The rest is as at any generation's end. So the only living cells are then the survivors and any wild spores, and they're exactly the next generation's founders.

It works in a paused dish, which stays paused. It's disabled while a lawn is growing, while fresh food is off, and in a finished dish. A run in which it's never pressed has the same record as it had before there was a Harvest.

These are proved: (life/world.stet)

- A harvest changes nothing while a lawn is growing, while fresh food is off, or in a finished dish. At any other time it ends the generation as touched, and starts a lawn unless the dish finishes.
- It leaves no amoeba, mound, slug or stalk. Each strain's living cells are then just its survivors, and its 15 wild spores if they come. Those are the next generation's founders.
- Each strain's survivors are its loose spores that weren't going to dry out, plus at most its spores on stalks that can stand.
- It adds nothing to Stalk, Spores or Rotted, and the table of fates and the record still add up.

It's only tested that a stalk's spores do survive at their usual rate, that the agar is washed and the survivors scattered, and that the button is disabled when it should be and works in a paused dish. That a run without a harvest is unchanged is tested against counts that were taken before there was one.

Whatever "Share of the living" draws past a generation's line is from after that line, even in a paused dish, so a harvest shows as a step. That's only tested.

### The record adds up

For each generation and strain, the record has the willingness and the founders at the start, the fates from the slugs that fruited or were washed away, and the survivors, which are its spores alive at the end. Survivors can include founders that never hatched, so a generation in which every stalk buckled can still have some. The record also has how many stalks stood and buckled, and whether Feed, Starve, Lamp, Sow, Harvest, a slider or the food switch touched the generation. Any of its rows that are in sight have their generation's heading above them.

These are proved:

- At every point in any run, a dish's generations, with the unfinished one, sum to its table of fates, for each strain and each of the five counts. (the claims on `World`, in life/world.stet)
- Each generation's founders are the last one's survivors plus its wild spores, which are 15 of each strain or none. (rules/record.stet)
- The survivors are the spores that lie in the dish as a generation ends by itself, and the next one's founders are the loose cells and spores that it then has. (life/world.stet)
- A generation's record never changes once the next has begun. (rules/record.stet)
- Until the dish has finished, a dab of any tool but Move marks the generation as touched, and Move doesn't. (page/tools.stet)

These are only tested:

- A generation's totals of stalks that stood and buckled. It's proved just that recording a stalk adds one to the right total, and not that nothing else changes them.
- That a slider or the food switch touches a generation, that the mark stays until it ends, and that a generation that's left alone is never marked.
- The opening dish's founders, the willingness that's recorded, and which generation a slug's fates go to.

### An untouched run can be repeated

The same setup and willingness give the same record, whatever the speed, pauses, zoom, frame rate or earlier runs. The opening dish is run 1, and each Start, Run again or New dish begins the next. Save downloads every generation that has ended since the page opened, in order of run, generation and strain.

That's only tested: the page plays four generations twice, the second time with Faster, another frame rate, a pause and a zoom, and saves the same lines. It hasn't been compared between browsers.

### The browser asks before an experiment's record is lost

It asks before the page is reloaded, closed or left, just while an experiment has an ended generation that Save hasn't downloaded. That includes earlier runs. The opening dish and New dish give no reason to ask, even when they're run again, and nothing within the page asks.

That's only tested, by reloading after many sequences of runs, harvests and saves. A phone's browser may close a tab without asking.

### Scrolling past a slider doesn't set it

A swipe that goes mostly up or down only scrolls, in the notebook and in the form. It changes no willingness, even for a moment, and touches nothing. The same goes for a finger that stops a page that's still gliding. A tap, a sideways drag, the mouse and the keys set a slider. A finger's first 16 pixels decide which it is, so a tap counts when it's lifted, and a sideways drag may then stray up or down.

That's only tested, with swipes of many slants from every slider and switch, in Chromium's emulated touch. It hasn't been tried on a real phone.

### A double click doesn't fall through the form or the guide

After a click or a tap that closes the form or the guide, another press within half a second and 30 pixels of it does nothing, whatever lies beneath and however long it's held. That goes for a click outside them too, but not for a key that closes them. Any other press works as usual.

That's only tested, by mouse and by finger, over each kind of control and on both sides of each limit.

### With wild spores off, a strain with no living cell never appears unless it's sown

It's proved for a whole tick and for a harvest, and that no tool adds a cell of any strain but the one that's sown. (life/world.stet, page/tools.stet)

### Strains differ in nothing but their willingness to serve, and how the dish starts or is sown

When a generation is over, the dish gets fresh food and 15 wild spores of each strain, however many spores it already has. A switch turns both off, and an experiment can do without the spores. If the strains are equally willing, those spores draw their shares toward a third each, and chance moves them about. At 30% each, in the first six dishes, every share was between 21% and 44% after 15 minutes.

It's proved that each lawn after the first adds exactly 15 of each strain, or none if wild spores are off. (life/world.stet) That nothing else favors a strain is only tested: one crowded generation is played with the strains in each other's parts, and ends just the same.

### Crowding only holds back hatching and dividing

While there are 14,000 loose amoebas or more, no spore hatches and no cell divides. A spore that has to wait stays asleep, under the usual limit of five minutes. A slug still leaves its stragglers, so they can take the count higher.

It's proved that neither hatching nor dividing takes the count past 14,000, and that hatching leaves every amoeba that was there as it was. (life/world.stet) It's only tested that a whole crowded tick keeps to that limit and removes or changes no living cell, and that cells do divide and hatch while there's room.

Sow has a limit of its own, and adds nothing while the dish has 10,000 spores. That's only tested.

### No spore lies where food can't reach it

Food can't be spread on a thin rim just inside the wall. So a spore that's blown or sown there comes to rest a little further in.

That isn't proved. It's checked whenever a spore is made or moves, and tested with spores that are let go anywhere, or sown all along the wall. A fresh lawn can still leave a small gap at the wall, and a spore in it waits for the next.

### Any stalk can be seen whole

The page opens with the dish filling the picture. Show all, or zooming out by any means, pulls back far enough for the whole dish and the whole of any stalk, in a window of any shape. When it's zoomed in, dragging reaches those heads. That's only tested, with random windows, and random stalks at the wall.

### Only tested

- The first two rules through whole ticks: life/audit.tests follows every cell of one generation, with and without the viewer's tools, and works out all of the signal on the agar from their pulses.
- Waves run one way, and keep turning when they're cut. Cells crawl toward pulses, and slugs toward the lamp.
- Cheats prosper and then run short of stalks. That's tested on the first six minutes of the first three dishes.
- The tools, by mouse, finger and keyboard, and in a paused dish. The right button, the zoom buttons, pinching, the wheel, the sliders and the refill switch, and which body the pointer is on.
- test/browser.py drives the built page in Chromium. It checks where the right button may open a menu, a double tap on a busy page, a finger that stops a scroll, and that the table of fates fits a phone 360 pixels wide, and a window of 1280 by 720, with counts in the millions. The record has to fit with five digits, and scrolls sideways past that.
- The census, the page's text, charts and table, and the picture. Tests look on the canvas for the wall, food, waves, dew, amoebas, mounds, slugs, trails, standing and fallen stalks, spores, the lamp and the brush. The shaders have run only on a software GPU.

### Checked at run time

One rule rests on a check at run time, which is that no spore lies where food can't reach it. Nor is the page proved never to panic: indexes, such as a cell's seat, and sums are guarded as it runs, and the proofs are about calls that return.

## Where the brief was silent

- A wave has to start somewhere, so a mound or a very hungry cell may pulse unprompted. That isn't a relay, but it's proved to wait for the end of the rest too.
- A daughter or a hatchling is a new cell, and starts rested. The cells of a new dish start partway through their rests and pulses, so that its spirals are already turning.
- Dew is aimed at the first waves of each famine, to cut them into spirals.
- The larger the share that served in a stalk, the fewer of its spores dry out, and none does from 52% up. A starving cell that joins nothing dies, as does a straggler that finds no food.
- A finger's tool waits a fifth of a second, or until it's lifted, in case it's the start of a pinch. A second finger that comes later than that still zooms, but the first has left a dab.
- A frame runs at most three ticks, so Faster is less than triple speed below 20 frames a second.
- The form's sliders follow the notebook's, but reach no dish until Start. So setting up an experiment, or canceling it, doesn't touch the one that's running.
- Run again unpauses the dish, and puts the food switch as it was when that dish began. New dish leaves both as they are.
- If an experiment's last generation is the one that leaves no survivor, the page says that it has finished, and not that it has died out.
- Any dab of Feed, Starve, Lamp or Sow touches a generation, even one that misses the dish. To point with a finger and leave no mark, pick Move.
- The ticket for Harvest doesn't say what the record makes of a mound or a slug that's washed away. The brief gives every cell that joins one of three fates, so they're counted under Joined and Trail in the harvested generation, and as no stalk.
- A harvest washes away the food, the signal and the dew too, but leaves the lamp as it is. Its survivors start their five minutes of sleep afresh.
- A harvested generation can be too short for its number on the two charts over time. It then has just its line.
- The saved file's lines end in a line feed. The records last only until the page is closed or reloaded. They count as saved once Save is pressed, since a page isn't told if a download is canceled.
- The numbers are chosen to tell the story in minutes, and aren't measurements.

## The code

It's all in site/src, but for one script in test/. rules/ has the proved rules, life/ the simulation, picture/ the shaders, and page/ the controls and the panel. Start with life/world.stet, which moves everything on the CPU 20 times a second, and picture/scene.stet, which draws it. app.stet joins the two.

The page uses Stet's look, icons, dialog, form checks, shortcuts, data table and gestures, and extra/zoomable's rules and buttons. It leaves out the `Zoomable` view, since a drag there moves the picture and here it uses a tool, and since the camera has to zoom for cells to stay sharp. It has no tooltips, because each button has a label and the tool's hint always shows. The record is a plain data table with headings of its own, since a `GroupedTable`'s headings keep to the columns, and a generation's stalks belong to none. It asks before leaving without the router, which would take over the scroll position of a page that has no links. Stet has no part for charts, so they're plain SVG.
