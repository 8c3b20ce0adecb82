# Titration Bench

A web page where chemistry students rehearse a titration. Find an unknown acid's concentration with a simulated burette, then see how much of your error came from each thing your hands did. It has no server. It's written in Stet, whose pages are experimental, and has been tried only in Chromium.

    stet run --watch    # serves it at http://127.0.0.1:8080, with Node 22.15 or later
    stet test           # runs the tests, some of them in Chromium
    stet prove          # proves the claims
    stet release        # writes the site to site/dist

## How to use it

1. **Prepare.** Rinse and fill the glassware. Bad moves are offered beside good ones, so switch on "Talk me through it" if you're new to this.
2. **Read** the meniscus through the lens, with your eye level.
3. **Titrate** until the first faint pink that stays. Keys 1 to 4 work the tap, S swirls and W washes down the walls.
4. **Read again,** and titrate again until your titers agree. Then work out the concentration, and hand it in.
5. **The debrief** shows what each of ten slips cost, and your marks out of 11. Choose a slip to watch your run with it and without it. Until you have a run of your own, it shows an example.

A sample's number always gives the same acid, so a class can share one. After you hand in, the bench is reset with the same sample for another try. An unfinished run outlasts a reload, and the logbook keeps the last 25 finished ones in the browser. The page says so if either can't be saved. From when a run's first titration begins until it's handed in or a new sample is started, the browser asks before the page is closed, left or reloaded. Going back a step keeps what you've written, until you move the meniscus.

## Repeating a titration

A run has up to six titrations of one sample. "Titrate again" is offered once both readings are valid.

- **Titrating again** makes those readings final. The flask and its wall empty into the waste, apart from a 10-drop film of the flask's own mixture. The burette, tip, funnel and pipette stay as they are.
- **The results table** is at every step from then on. It has only what was written, and the differences.
- **The demonstrator** teaches a quick rough titration, and then careful repeats that slow down near its titer.
- **Handing in** several titrations takes a tick on at least one titer. None starts ticked, and poor choices are allowed.
- **Each titration is replayed from the bench that it began on.** Water still in the burette counts as the burette rinse, and a leftover film as the flask rinse. Any titration can be looked at, even one that was left out.
- **A slip costs its mean** over the chosen titrations, and keeps its mark only if it would in each of them.
- **Arithmetic goes by the mean** of the chosen titers as written, either exact or rounded to 0.01 mL. The calculating step says to keep it to at least two decimals, and to round nothing else until the answer. The first hint that's tried spots a mean of every titer, when some weren't chosen. The last says that an answer within 1% is close, and may have been rounded too early or too far.
- **Titers agree** if there are at least two, and they span no more than 0.10 mL as written. The debrief and the logbook say so.

## The mark for agreement

Each slip has a mark, and the eleventh is "Agreement". A run earns it when its chosen titers agree, whether or not they're right, so one titer never does. The calculating step says that there's such a mark, and a run can be handed in without it.

- **It isn't a slip.** It has no cost, bar or replay, and the debrief never opens on it. The debrief says in words whether it was kept or lost, and the logbook lists it after any slips.
- **A misreading that has lost its own mark doesn't lose this one too,** since the brief says that one misreading is never penalized twice. So a run that has lost a reading's mark also earns Agreement if its titers really agreed, or if they agree with every reading that's over a drop out put right. Putting right only some of those doesn't count, so a mark that was won only by one misreading can be lost by another. The debrief says when it was kept this way. The spread that it gives, and the logbook's "Titers agree", are still as written.
- **A reading that's within a drop keeps its own mark,** so it counts as written, and can win or lose this one.

## The rules that it keeps

The rules are in site/src/rules, which has no state or views. A proof covers every call that returns, and says nothing of a panic except where that's stated below.

**Liquid is counted in whole drops, and none appears or vanishes.** A drop is 0.05 mL.

- Proved: the drops in the glassware and the waste always add up to those taken from the bottles, and so do the acid, alkali and indicator in them. The tap lets out exactly one drop at a time, and during the titration each is in the tip, in the flask or on its wall. A refused move changes nothing.
- Proved: during the titration, the flask loses no drops, acid, alkali or indicator, and nothing goes to waste unless the funnel is taken out. Washing down puts all that was on the wall in the flask.
- Proved: each move changes the burette's level, and the acid and alkali on their way to the flask, just as the plain model in tally.stet says.
- Proved: titrating again leaves the wall bare and ten drops of the flask's own mixture, and touches nothing else but the waste. Each titration starts on just what the one before it left, so the accounts cover the whole run. There are never more than six.
- Only tested: how much water, indicator and rinse are drawn, and the reason that's given for a refusal.

**The flask's color follows from what is really in it.** Less than a drop of indicator counts as none: for the color, the cloud, the demonstrator, the debrief and the end point's mark. The trace is still accounted for.

- Proved: the whole flask is pink exactly when it holds at least a drop of indicator, and more alkali than acid. So adding water never changes whether it's pink, and once a titration is pink, it stays so.
- Proved: a leftover film never holds a drop of indicator. So a titration that gets none of its own shows no pink and no cloud, whatever came before it.
- Proved: a cloud of unswirled alkali needs a drop of indicator too, and reaches its full size only when the flask is exactly neutral.
- Only tested: the depth of the pink, the cloud's size before then, that a swirl clears it, and the pH.

**Arithmetic is marked against the student's own readings.**

The answer is rounded to five decimals before it's marked or costed, so 0.099946 is marked as 0.09995, and one below 0.001 is held to fewer than three figures. The rules on misreading take it that the student ticks the same titers, and works correctly from what they wrote.

- Proved: the concentration that the chosen titers' mean gives always passes, whether it's exact or rounded to three or more significant figures. The mean may be rounded to 0.01 mL first.
- Proved: an answer passes exactly when it's as near to one of those results as a rounding could leave it, and comes to the same three significant figures. A tie may go either way, in the result or the answer. So for 0.1004, anything from 0.09995 to 0.1005 passes, and 0.0999 and 0.1009 don't.
- Proved: an answer that passes gets no hint. One that fails always gets one if it's within 1% of what the student's readings give, to five decimals, and no other is called close.
- Proved: changing one reading changes no other slip's mark. Nor does it change another slip's cost, apart from the rounding of the answer. With three or more titers chosen, a first reading can also tip the final readings' cost by 0.00001 mol/L.
- Proved: getting one reading wrong instead of exactly right loses at most one of the 11 marks, unless the titers agreed only through other misreadings, when it may lose two. If the chosen titers really agreed, at most one is lost for getting any number of first readings wrong, or any number of final ones.
- Proved: in each titration, a reading earns its mark exactly when it's within a drop of where the student's own moves left the meniscus. A run's bench is always the one that its moves lead to, and what's handed in plays back as the same run.
- Proved: how the answer is quoted changes no cost and no mark.
- Proved: titers agree exactly when at least two are chosen, and no two of those differ by more than 0.10 mL as written.
- Proved: titers that agree earn Agreement, and one chosen titer never does. Titers that don't agree earn it just when a misreading excuses them, as "The mark for agreement" sets out. Excused titers were really within 0.30 mL, which allows a drop for each reading, and at least one of them was written down wrong. That the debrief says "They would have agreed" of just those runs is only tested.
- Only tested: the spread and the mean that are shown, the quote itself, each acid's mole ratio, reading the typed numbers, which is tried at three figures for every titer, a mean that's kept to three or four decimals, which hint is given, and saving a run in the browser.

**The debrief accounts for the whole error, and blames the right slips.**

- Proved: the whole error is the answer minus the truth. The ten slips' costs add up to exactly that, along with the cost of the last drop, which passes neutral even in a perfect run. That one is never more than a drop is worth.
- Proved: the total of marks is 11 less those that are listed as lost. The list has each slip that lost its mark, and then Agreement if that was lost.
- Proved: each cost but the arithmetic's is within 0.00001 mol/L of its mean over the chosen titrations. It's exact if just one is chosen, and 0 if it's 0 in each. Its mark is kept exactly when it would be in all of them.
- Proved: a titration that's left out changes no cost or mark, except by what it leaves in the glassware for the next.
- Proved: a slip that the student made in none of the chosen titrations costs nothing and keeps its mark, though the end point's also needs indicator. Rounding the answer keeps the arithmetic's mark, but counts toward its cost.
- Proved: the two replays that are shown for a slip end on the titers that it was costed from.
- Proved: in any titration, a slip in handling moves the titer as this table says.

| Slip | It was made if | The titer is |
|-|-|-|
| Burette rinse | the burette held any water as the titration began | never shorter, and at least 3 drops longer for each whole 1% of water |
| Pipette rinse | the measure in the flask was short of acid | shorter by at least the whole drops that the missing acid would take |
| Flask rinse | the flask's film had acid or alkali to spare | longer for acid and shorter for alkali, by at least the whole drops that it's worth. In a first titration, that's 7 to 13 drops longer |
| Air in the tip | there was any as the titration began | longer by the bubble's size, or one drop more |
| Funnel | it dripped in during the titration | shorter by at least those drips |
| Splashes | drops were let out when washing down would have passed neutral | longer by exactly those drops |
| End point | drops were let out past neutral, or it was never passed | longer by exactly those drops, or else shorter |

- For the funnel and the splashes, a run that stopped short counts as if it had dripped on to the end point. So it's still charged for a funnel that was left in, since leaving it in was the slip.
- Proved: a chosen titration with less than a drop of indicator in the flask loses the end point's mark, wherever it stopped. With indicator, however late it went in, that mark goes by the titer. Forgetting the indicator or adding it late moves none of that titration's titers, and changes none of its other marks. Its drops do dilute the film that's left for the next.
- Only tested: which moves lead to each slip, which is tried for all 128 mixes of them, the exact shift where the table gives a bound, and the sentence that describes each slip.

**Every run that can be handed in has a debrief.**

- Proved: working out the replays, costs and marks never panics, and the replays always end. However badly it was prepared, a replay turns pink before its alkali runs out, and both levels are on the scale. The one exception is the overflow of a running total, which would take over a billion moves.
- Checked at run time: that a run which is handed in, or read from the logbook, has begun its titration.
- Only tested: that the page never offers to hand in one that hasn't, and that it can draw each debrief.

**A damaged entry in the logbook never takes a readable one with it.** The logbook lists the readable runs, and says how many others there are, until the next hand-in drops those. That holds only while its text is still a JSON list. If it's cut short or loses a bracket, no run can be read: the logbook says that it's damaged, and the next hand-in starts a new one.

- Proved: a hand-in keeps the runs that were read, in their order, apart from the oldest when there would be more than 25. It takes the number after the highest of them. If damage has left that at the largest integer, the two share it, which is only tested.
- Only tested: finding the readable entries, counting the others, and opening a run that an earlier version saved, with the costs and slips' marks that it had.

Everything that the page draws, and all its controls, are only tested. That includes the marks that the debrief and the logbook show, the results table and its ticks, the demonstrator's advice, asking before the page is left, and keeping the tap shut while a reading is taken or worked from. It also includes titrating on a phone: at 390 by 800, with the demonstrator off, the flask, the tap's controls, Swirl and the words on the flask's color are all in sight without scrolling.

## Limits

- **The marks are for practice, and never count.** A retry and the example may give away a sample's truth.
- **Closing the tab loses an unfinished run,** if you leave when the browser asks. A browser may not ask if the page hasn't been touched since it loaded, or when a phone closes it.
- **"Titrate again" can't be taken back.** The run can be handed in once that titration has its readings too, and it can be left out.
- **A logbook of 25 runs, each of six whole burettes, takes about two seconds to open.**
- **Two tabs that hand in within milliseconds may lose one run.**

## Where the brief was silent

- **Slips are removed one after another, from the last to the first.** Slips affect each other a little, so removing each alone would give costs that don't add up. This way, neighboring replays differ by one slip.
- **A replay stops by the color.** It follows the student's moves to the first lasting pink, and goes on drop by drop if they stopped short. Whatever comes of leaving out the indicator is put down to the end point.
- **Each slip has one mark,** which is kept if it moved the titer by no more than a drop. Slips that happen to cancel still lose their marks. The end point's also needs indicator. Marks aren't saved, so every run in the logbook is marked by today's rules.
- **The debrief opens on the costliest slip.** If no slip cost anything, it opens on the first slip that lost its mark. Until a titration is opened, a slip is shown in the chosen one where it did most harm.
- **The means between slips are rounded to five decimals,** and the costs are their differences, so the figures that are shown add up. A mean titer is shown to 0.001 mL.
- **Ticks stay when you titrate again.** Moving the meniscus rubs out just that titration's tick, with its reading.
- **The demonstrator takes the first titration as the rough one,** and won't go by its titer if that's more than 3 mL out.
- **The answer is quoted as it was typed,** and rounded to six significant figures only if it had more. Below 0.000000001, it's written with a power of ten. The error, costs, marks and hints go by the answer rounded to five decimals, which is also what an older run shows if it was saved with no quote. The one exception is "The digits are right", which goes by the quote where there is one, and then needs the same three figures too.
- **The chemistry is simplified.** Every acid is fully strong, a rinse is thorough, and the pink never fades. The funnel drips and a stream splashes by the count of drops, and not by chance, so that a run can be replayed exactly.

## The code

In site/src, session.stet has the run in progress, scene/ draws the bench, notebook/ has its controls, and review/ is the debrief. In rules/, a `Run` is one titration's moves, a `Series` is all of a sample's titrations, and an `Attempt` is a series that has been handed in.

Three modules in rules/ are only for proofs, and never run. tally.stet is a model of the bench, what_if.stet says what a replay is meant to be, and blame.stet has the claims about each slip, with their lemmas in blame/. The model has its own copy of the bench's figures, so a change to one has to be made in both.

The page uses Stet's look, icons, tabs, dialog, toasts, shortcuts and data_table. These parts were left out:

- **data_table, for the list of costs.** That's one chart, whose rows are buttons in a fixed order. Every other table does use it. The ticks in the results are plain checkboxes and not its selection, since they're saved with the run.
- **zoomable.** The lens has to follow the meniscus and show parallax, which enlarging a picture doesn't do.
- **panes.** The bench scales to the room that it has, so there's nothing to resize.
- **tooltips.** Every control is labeled in words, which a finger can use too.
