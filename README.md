# Titration Bench

This is a web page where chemistry students rehearse a titration, which is a way to find an acid's concentration. You drip alkali into a measured amount of the acid from a burette, which is a graduated tube with a tap. An indicator in the flask turns pink once the acid is used up, and that moment is the **end point**. The volume that you let out is the **titer**. It's the burette's final reading minus its first, and the concentration is worked out from it.

A **run** is all your titrations of one sample. When you hand it in, the **debrief** shows what each of ten possible mistakes, or **slips**, cost you. It also gives marks out of 11, which are only for practice.

## Starting it

The page has no server. It's written in Stet, whose pages are experimental, and it has been tried only in Chromium.

    stet run --watch    # serves it at http://127.0.0.1:8080, with Node 22.15 or later
    stet test           # runs the tests, some of them in Chromium
    stet prove          # proves the claims
    stet release        # writes the site to site/dist

The page offers bad moves beside good ones, so switch on "Talk me through it" if you'd like a demonstrator's advice. Keys 1 to 4 work the tap, S swirls the flask, and W washes down its walls.

## An example

This run makes one slip on purpose, by leaving the bubble in the burette's tip.

1. Press "New sample", type **345**, and press "Start".
2. Under Burette, press "Rinse with alkali", "Fill with alkali" and "Take out the funnel". Under Pipette, press "Rinse with acid". Under Flask, press "Pipette in the acid" and "Add indicator".
3. Press "Read the burette". Slide "Height of your eye" until it's level with the meniscus, which is the liquid's curved surface. The lens shows **1.05**. Type that, and press "Put the flask under the tap".
4. Press "Stream", and then "Close tap" after about 11 seconds, when the lens shows about 23 mL. Press "Wash down". Then press "One drop" until the page says "The whole flask is faint pink."
5. Press "Read the burette", and level your eye again. The lens shows **25.25**. Type that, and press "Work it out".
6. The titer is 25.25 − 1.05 = 24.20 mL, and 24.20 × 0.1000 ÷ 25.00 is **0.0968** mol/L. Type that, and press "Hand it in".

The debrief says "Your answer was 1.89% too high", since the truth is 0.0950 mol/L. It puts +0.0016 mol/L down to "Air in the tip", and replays the titration with the bubble and without it. The other +0.0002 comes from counting in whole drops. You get 9 of 11, because the bubble loses a mark, and so does having no second titer to agree with the first.

## What is proved, and what is only tested

The compiler proves that no liquid appears or vanishes, that the flask's color follows from what's in it, that the costs add up and blame the right slips, and that the marks follow their rules. A proof covers every call that returns, and says nothing about a crash unless that's stated. Everything that the page draws, all its controls, and its use of the browser's storage are only tested.

The sections below give every rule, and say which kind it is.

### The bench

Liquid is counted in whole drops of 0.05 mL. The chemistry is simplified, so every acid is fully strong, a rinse is thorough, and the pink never fades. The funnel drips and a stream splashes by the count of drops, and not by chance, so that a titration can be replayed exactly. Less than a drop of indicator counts as none, though the trace is still accounted for.

These rules are proved:

- The drops in the glassware and the waste add up to those taken from the bottles. So do the acid, alkali and indicator in them.
- The tap lets out one drop at a time. During a titration, that drop is in the tip, in the flask or on its wall.
- During a titration, the flask loses nothing, and nothing goes to waste unless the funnel is taken out. Washing down puts all that was on the wall in the flask.
- Each move changes the burette's level, and the acid and alkali on their way to the flask, just as a plain model of the bench says. A refused move changes nothing, so the bench is always the one that your moves lead to.
- The whole flask is pink exactly when it has indicator, and more alkali than acid. Water never changes that, and a pink titration stays pink.
- Unswirled alkali makes a pink cloud only if there's indicator. The cloud reaches its full size only when the flask is exactly neutral.

The amounts of water, indicator and rinse that are drawn are only tested, and so are the reasons for refusing a move. So are the pH, the depth of the pink, the size of a smaller cloud, and the way that a swirl clears it.

### A run

These rules are proved:

- A run has at most six titrations, and each starts on just what the one before it left.
- Titrating again empties the flask and its wall into the waste, apart from a film of ten drops of the flask's own mixture. It touches nothing else.
- That film never holds a drop of indicator, so a titration that gets none of its own shows no pink.

These rules are only tested:

- A sample's number always gives the same acid, so a class can share one.
- The tap stays shut while a reading is taken or worked from.
- Going back a step keeps what you've written. Moving the meniscus rubs out the reading that it spoils, the answer, and that titration's tick.
- "Titrate again" is offered once both readings are valid. It makes them final, keeps the ticks, and can't be taken back.
- From then on, every step has a results table, with just what you wrote and the titers that it gives.
- You can hand in once the latest titration has its readings. If there are several, you have to tick at least one titer, and those are the **chosen** ones. None starts ticked, and poor choices are allowed.
- Handing in resets the bench with the same sample.
- The demonstrator teaches a quick rough titration first, and then careful ones that slow down near its titer. They won't go by a rough titer that's more than 3 mL out.
- On a phone's screen of 390 by 800, with the demonstrator off, you can see the flask, the tap's controls, "Swirl" and the words on the color without scrolling.

### The answer

The answer is rounded to five decimals before it's costed or marked. So 0.099946 counts as 0.09995, and an answer below 0.001 is held to fewer than three figures.

The debrief shows a **quote** of the answer as it was typed, rounded to six significant figures only if it had more. Below 0.000000001, that's written with a power of ten. An older run that was saved with no quote shows the rounded answer. It's proved that the quote changes no cost or mark. Reading and quoting the typed numbers is only tested.

### Costs

The debrief replays each titration from the bench that it began on, and takes out the slips one after another, from the last to the first. Slips affect each other a little, so taking out each alone would give costs that don't add up. A replay follows your moves to the first lasting pink, and goes on drop by drop if you stopped short. The results between slips are rounded to five decimals, and the costs are their differences.

These rules are proved:

- The whole error is the answer minus the truth. The ten slips' costs add up to exactly that, along with the cost of the last drop, which passes neutral even in a perfect titration. That one is never more than a drop is worth.
- Each cost but the arithmetic's is the mean over the chosen titrations, to within 0.00001 mol/L. It's exact if just one is chosen, and 0 if it's 0 in each.
- The arithmetic's cost is the answer minus what your own readings give, so it includes your rounding.
- A slip that you made in no chosen titration costs nothing.
- A titration that's left out changes no cost or mark, except by what it leaves in the glassware.
- Forgetting the indicator, or adding it late, changes none of that titration's replayed titers. Its drops do dilute the film that's left for the next.
- The two replays that are shown for a slip end on the titers that it was costed from.
- Working out the replays, costs and marks never crashes, short of an overflow that would take over a billion moves. Every replay ends, and turns pink with both its levels on the scale.
- Each of the seven slips in handling moves the titer as this table says. The other three slips are the first reading, the final reading and the arithmetic.

| Slip | It was made if | The titer is |
|-|-|-|
| Burette rinse | the burette held any water as the titration began | never shorter, and at least 3 drops longer for each whole 1% of water |
| Pipette rinse | the measure in the flask was short of acid | shorter by at least the whole drops that the missing acid would take |
| Flask rinse | the flask's film, from a rinse or from the last titration, had acid or alkali to spare | longer for acid and shorter for alkali, by at least the whole drops that it's worth. In a first titration, that's 7 to 13 drops longer |
| Air in the tip | there was any as the titration began | longer by the bubble's size, or one drop more |
| Funnel | it dripped in during the titration | shorter by at least those drips |
| Splashes | drops were let out when washing down would have passed neutral | longer by exactly those drops |
| End point | drops were let out past neutral, or it was never passed | longer by exactly those drops, or else shorter |

For the funnel and the splashes, a titration that stopped short counts as if it had dripped on to the end point. So it's still charged for a funnel that was left in.

These rules are only tested:

- The table's slips come from the moves that you'd expect, which is tried for all 128 mixes of them. The exact shift is tested where the table gives a bound, and so is the sentence about each slip.
- The debrief opens on the costliest slip, or on the first that lost its mark if none cost anything. It shows a slip in the chosen titration where that did most harm, until you open another, which may be one that was left out.
- A mean titer is shown to 0.001 mL.
- The debrief shows an example until you have a run of your own.

### Marks

Each slip has one mark, and the eleventh is for Agreement. It's proved that the total is 11 less the marks that are listed as lost, and that the list has the slips first and Agreement last.

#### Handling and readings

These rules are proved:

- A slip keeps its mark exactly when it moved no chosen titer by more than a drop. So slips that happen to cancel still lose their marks, and a reading has to be within a drop of where the meniscus was.
- The end point's mark also needs indicator in each chosen flask, however late it went in. Indicator affects no other mark of that titration.

#### Arithmetic

Arithmetic is marked against the mean of the chosen titers as you wrote them, either exact or rounded to 0.01 mL. The calculating step tells you to keep that mean to at least two decimals, and to round nothing else until the answer.

These rules are proved:

- The result of either mean always passes, whether it's exact or rounded to three or more significant figures.
- An answer passes exactly when it's as near to one of those results as a rounding could leave it, and comes to the same three figures. A tie may go either way. So for 0.1004, anything from 0.09995 to 0.1005 passes, and 0.0999 and 0.1009 don't.
- With one chosen titer, no answer passes that's more than half a percent out.
- An answer that passes gets no hint. One that fails within 1% of what your readings give always gets one, and no other is called close.

Which hint is given is only tested, and so are each acid's mole ratio and working from a mean of three or four decimals. The first of these hints that fits is the one that's shown:

1. You averaged every titer, though some weren't chosen.
2. You didn't take away the first reading.
3. You used the wrong mole ratio.
4. You swapped the two volumes.
5. The digits are right, but the decimal point isn't. This hint alone goes by the quote, which has to pass once its point is moved by up to three places. With no quote, the answer only has to be near.
6. The answer is close, and may have been rounded too early or too far.

#### Agreement

Agreement isn't a slip, so it has no cost, bar or replay, and a run can be handed in without it.

These rules are proved:

- Titers **agree** exactly when at least two are chosen, and they span no more than 0.10 mL as written. Those earn the mark, whether or not they're right, and a single titer never does.
- Titers that don't agree earn it only if they're excused. That takes a reading that has lost its own mark. The titers must also have really agreed, or else agree once every reading that's over a drop out is put right. A reading that's within a drop stands as written, and putting right only some of the others doesn't count.
- Excused titers were really within 0.30 mL, and at least one of them was written down wrong.

What the page says of this is only tested. The calculating step mentions the mark. The debrief says whether it was kept, and adds "They would have agreed" if the titers were excused. The spread that it gives, and the logbook's "Titers agree", are always as written.

#### One misreading is never penalized twice

These rules are proved, for a student who ticks the same titers and works correctly from what they wrote:

- Changing a reading changes no other slip's mark.
- Nor does it change another slip's cost, apart from the answer's rounding. With three or more titers chosen, a first reading can also tip the final readings' cost by 0.00001 mol/L.
- Getting one reading wrong instead of exactly right loses at most one mark. The exception is titers that agreed only through other misreadings, which may lose Agreement too.
- If the titers really agreed, getting any number of first readings wrong loses at most one mark. The same goes for final readings.

### Saving

The logbook keeps your last 25 finished runs in the browser. These rules are proved:

- A run that's put in its saved form plays back as the same run, with the same readings, ticks and answer.
- A hand-in keeps the runs that could be read, in their order, apart from the oldest when there would be too many. It takes the number after the highest of them.

It's checked on every hand-in, and whenever the logbook is read, that each of a run's titrations has begun. These rules are only tested:

- An unfinished run outlasts a reload, but not its tab. The page says so if it can't save a run, finished or not.
- The browser asks before the page is closed, left or reloaded, from when a run's first titration begins until it's handed in or a new sample is started.
- Whatever an earlier version saved still opens. Marks aren't saved, so every run is marked by today's rules.
- A damaged entry never takes a readable one with it. The logbook says how many there are, until the next hand-in drops them. If damage has left a run with the largest integer as its number, the next run shares it.
- If the logbook's text is no longer a JSON list, no run can be read. The logbook says so, and the next hand-in starts a new one.

## Limits

- A retry and the debrief's example may give away a sample's truth.
- A browser may not ask before leaving if the page hasn't been touched since it loaded, or when a phone closes it.
- The fullest logbook, with 25 runs of six whole burettes each, takes up to two seconds to open.
- Two tabs that hand in within milliseconds may lose one run.

## The code

The code is in site/src. session.stet has the run in progress, scene/ draws the bench, notebook/ has its controls, and review/ is the debrief. The rules and their claims are in rules/, which has no state or views.

| For | Look in rules/ at |
|-|-|
| What each move does | bench.stet |
| One `Titration`, and a `Run` of them | titration.stet, run.stet |
| What's typed, and the `Report` that's handed in | entries.stet, report.stet, finished_run.stet |
| How one titration came out | replay.stet, outcome.stet |
| Costs and marks | debrief.stet, arithmetic.stet, three_figures.stet, agreement.stet, hint.stet |
| What's proved of those | debrief/costs_and_marks.stet, debrief/misreading.stet, blame.stet |
| The shape of what's saved | saved.stet, logged.stet |

tally.stet is the model of the bench, and what_if.stet says what a replay is meant to be. They and the spec functions are only for proofs, and stay separate from the code that they check. The model has its own copy of the bench's figures, so a change to one has to be made in both.

Tests are beside what they test. They share rules/fixtures.tests for building runs, student.tests for working the page, and shown.tests for reading it back. old_saves.tests has the text that earlier versions saved, and readme.tests follows the example above.

The page uses Stet's look, icons, tabs, dialog, toasts, shortcuts and data_table. These parts were left out:

- The list of costs doesn't use data_table, because it's one chart whose rows are buttons in a fixed order. The ticks in the results aren't that table's selection, because they're saved with the run.
- The lens doesn't use zoomable, because it has to follow the meniscus and shift with the height of your eye.
- There are no panes, because the bench scales to the room that it has.
- There are no tooltips, because every control is labeled in words.
