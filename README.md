# Who Becomes the Stalk

A dish of some ten thousand social amoebas, written in Stet and drawn by WebGPU. They graze alone until the food runs out. Then they relay spiral waves of signal, stream into mounds, and crawl off as slugs. Each slug rises as a stalk with a head of spores, which found the next generation about a minute and a half after the last.

Three colored strains differ in their willingness to serve in the stalk. Cheats gain in the first two generations. From the third or so, many slugs have too few servers and buckle, and the cheats' rise is checked.

- **Feed** or **starve** any part of the dish. Wiping through a wave cuts it, and its ends curl into spirals.
- Lead slugs with the **lamp**. They fruit sooner beneath it.
- **Sow** any strain, and set how willing each one is.
- **Zoom** in to single cells, or point at a mound, a slug or a stalk to see who's in it.
- Read the charts and the table of fates, pause, run at triple speed, or start a new dish.

To run it:

    stet run      # serves it at http://127.0.0.1:8080
    stet test     # takes a few minutes, since the page's tests draw in software
    stet prove

## The rules

These are proved:

- **Every cell that joins a slug becomes exactly one stalk cell or one spore when it fruits, unless it was left on the trail.** Nothing is made from a cell that didn't join. The stalk has only cells that were willing, and the spores only those that weren't. (rules/fates.stet)
- The number of cells doesn't change as they pass from the agar to a mound, to a slug, and on to the trail or a fruiting body. (life/world.stet)
- In the ledger of fates, each strain's cells that joined are its stalk cells, spores and stragglers added up. (rules/ledger.stet)
- **A cell relays a pulse only when the signal is strong enough and its own rest has ended.** It always does then, if it's starving and the signal is rising. A pulse begins a full rest, and nothing that the cell hears or eats shortens it. (rules/relay.stet, life/amoeba.stet)
- A stalk stands just when at least a quarter of its cells serve. One that can't stand releases no spores, and none releases more than it has. (rules/fates.stet, life/stalk.stet)

These are only tested:

- Slugs do fruit in the end, a standing stalk releases all of its spores, and a cell keeps its strain as it joins, straggles, hatches and divides.
- Waves run one way, and keep turning when they're cut. Cells crawl toward pulses, and slugs toward the lamp.
- Cheats prosper and then run short of stalks. That's tested on the first six minutes of the first dish.
- The tools, the page's text and charts, and the picture. Tests look on the canvas for the wall, food, waves, dew, amoebas, mounds, slugs, trails, standing and fallen stalks, spores, the lamp and the brush. The shaders have run only on a software GPU.

## Where the brief was silent

- A wave has to start somewhere, so a mound or a very hungry cell may pulse unprompted. That isn't a relay, but it's proved to wait for the end of the rest too.
- Dew is aimed at the first waves of each famine, to cut them into spirals.
- More spores survive from a taller stalk. A starving cell that joins nothing dies, as does a straggler that finds no food.
- When a generation is over, the dish gets fresh food and 45 wild spores, most of them generous. So part of the servers' recovery is immigration. A switch turns both off.
- The numbers are chosen to tell the story in minutes, and aren't measurements.

## The code

It's all in site/src. rules/ has the proved rules, life/ the simulation, picture/ the shaders, and page/ the controls and the panel. Start with life/world.stet, which moves everything on the CPU 20 times a second, and picture/scene.stet, which draws it. app.stet joins the two.

The page uses Stet's look, icons, dialog, shortcuts, data table and gestures, and extra/zoomable's rules and buttons. It leaves out the `Zoomable` view, since a drag there moves the picture and here it uses a tool, and since the camera has to zoom for cells to stay sharp. It has no tooltips, because each button has a label and the tool's hint always shows. Stet has no part for charts, so they're plain SVG.
