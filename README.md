# Titration Bench

A web page where chemistry students rehearse a titration. Find an unknown acid's concentration with a simulated burette, then see how much of your error came from each thing your hands did. It has no server. It's written in Stet, whose pages are experimental, and has been tried only in Chromium.

    stet run --watch    # serves it at http://127.0.0.1:8080, with Node 22.15 or later
    stet test           # runs the tests, some of them in Chromium
    stet prove          # proves the claims
    stet release        # writes the site to site/dist

## How to use it

1. **Prepare.** Rinse and fill the glassware. Bad moves are offered beside good ones, so switch on "Talk me through it" if you're new to this.
2. **Read** the meniscus through the lens, with your eye level.
3. **Titrate** until the first faint pink that stays. Keys 1 to 4 work the tap, S swirls and W washes down the walls.
4. **Read again,** work out the concentration, and hand it in.
5. **The debrief** shows what each of ten slips cost. Choose one to watch your run with it and without it. Until you have a run of your own, it shows an example.

A sample's number always gives the same acid, so a class can share one. After you hand in, the bench is reset with the same sample for another try. An unfinished run outlasts a reload, and the logbook keeps the last 25 finished ones in the browser.

## The rules that it keeps

The rules are in site/src/rules, which has no state or views. A proof covers every call that returns, and says nothing of one that panics.

**Liquid is counted in whole drops, and none appears or vanishes.** A drop is 0.05 mL.

- Proved: the drops in the glassware and the waste always add up to those taken from the bottles, and so do the acid, alkali and indicator in them. The tap lets out exactly one drop at a time, and during the titration each is in the tip, in the flask or on its wall. A refused move changes nothing.
- Only tested: how much each other move pours, which moves are refused, and how far each slip shifts the titer.

**The flask's color follows from what is really in it.**

- Proved: the whole flask is pink exactly when it holds indicator and more alkali than acid. So adding water never changes whether it's pink.
- Only tested: the depth of the pink, the size of the cloud before a swirl, and the pH.

**Arithmetic is marked against the student's own readings.**

- Proved: the exact result of the readings that were written always passes, and an answer more than 0.5% from it never does. A reading earns its mark exactly when it's within a drop of the level that the debrief was given. If one reading changes and the answer follows it exactly, no other mark or cost changes.
- Only tested: that rounding to three significant figures passes, reading the typed numbers, and taking the true levels from the run.

**The debrief accounts for the whole error.**

- Proved: the ten costs and the last drop's add up to exactly the answer minus the truth.
- Only tested: the replays that those costs come from, and so that each cost is put down to the right slip. Generated runs check that with every slip removed, a replay stops on the first drop past neutral.

Everything that the page draws, and all its controls, are only tested.

## Where the brief was silent

- **Slips are removed one after another, from the last to the first.** Slips affect each other a little, so removing each alone would give costs that don't add up. This way, neighboring replays differ by one slip.
- **A replay stops by the color.** It follows the student's moves to the first lasting pink, and goes on drop by drop if they stopped short. Leaving out the indicator counts against the end point.
- **Each slip has one mark,** which is kept if it moved the titer by no more than a drop. Slips that happen to cancel still lose their marks.
- **The chemistry is simplified.** Every acid is fully strong, a rinse is thorough, and the pink never fades. The funnel drips and a stream splashes by the count of drops, and not by chance, so that a run can be replayed exactly.

## The code

In site/src, session.stet has the run in progress, scene/ draws the bench, notebook/ has its controls, and review/ is the debrief.

The page uses Stet's look, icons, tabs, dialog, toasts, shortcuts and data_table. These parts were left out:

- **data_table, for the list of costs.** That's one chart, whose rows are buttons in a fixed order. The logbook and the ledger of drops do use it.
- **zoomable.** The lens has to follow the meniscus and show parallax, which enlarging a picture doesn't do.
- **panes.** The bench scales to the room that it has, so there's nothing to resize.
- **tooltips.** Every control is labeled in words, which a finger can use too.
