# Reviews

## 2027-01-08, after the mark for agreement

One bug was found. Every case below uses sample 345, with each titration prepared with care and dripped, unless it says otherwise.

### What was tried

- **In Chromium:** the keys behind a dialog, after a reload and after the focused button has gone, and double clicks at three sizes of screen.
- **In the simulated browser:** the ticket's cases, the edges of agreement with misread burettes, 35 odd ways to type an answer or a reading, six unrinsed titrations, full storage, a logbook that's cut short or written by another tab, and sorting and opening the fullest logbook.
- **The proved rules, on the page:** 120 random runs of up to four titrations, with slips and misreadings. The costs that were shown always added up, the right working always passed, titers that agreed as written always kept Agreement, and the debrief and the logbook always gave the same marks.

### Bugs

**1. Titers that don't agree, either as written or really, can keep Agreement. The debrief then tells the student, falsely, that they would have agreed.**

- **Input:** the ticket's case 6, with titrations of 476 and 479 drops, both chosen, and an answer of 0.0955. Write the first as it is, 2.00 to 25.80. The second is really 1.05 to 25.00, but write 1.20 and 25.15, as the lens shows them to the lowest eye.
- **Right answer:** Agreement is lost, and the marks are 7 of 11. The titers are 23.80 and 23.95 mL, both as written and really, so the misreadings didn't part them. The same run loses Agreement when it's read rightly, so nothing would be penalized twice.
- **What it did:** it gave 8 of 11, with "Your chosen titers don't agree, with a spread of 0.15 mL. Agreement mark kept. They would have agreed but for misreading the burette". The logbook has 8, lost on "End point, First reading, Final reading".
- **It takes no unusual input.** Never touch "Height of your eye", and write what the lens shows for 483 and 476 drops: 2.20 to 26.15, and 1.00 to 24.70. The titers are 0.25 mL apart as written, and 0.35 mL really. The mark is kept, with the same sentence.
- **They can be far apart.** With 476 and 496 drops, write the second as 2.05 to 26.85, a whole milliliter too high at both ends. The titers are 1.00 mL apart either way, and the mark is kept.

README.md's rule allows this mark, since it may put right just one kind of reading. But the ticket gives it for titers that agree, and the debrief's sentence is untrue under any rule.

### For the owner to decide

These all do what README.md says.

1. **Should a misreading excuse titers that disagree as written?** The ticket doesn't say so, but SPEC.md never penalizes one twice. With 476 and 476 drops, and the last reading 1.00 mL out, the logbook says "No" under "Titers agree" and keeps the mark.
2. **A reading that's one drop out can lose Agreement, where a worse one keeps it.** With 476 and 478 drops, a last reading of 25.00 for 24.95 loses Agreement, and 25.10 loses "Final reading" instead. Both get 9 of 11.
3. **Any trace of indicator works like a full dose.** Add it to the first of six titrations only, and never rinse the flask. The sixth holds 1/1,600 of a dose, and still turns from faint pink to deep magenta. Choosing the fifth and sixth, of 476 drops each, gets 11 of 11. A real flask would stay colorless, so a student may learn that once is enough.
4. **An answer can be called "right for your own readings, to three figures" when it isn't.** A titer of 25.10 mL gives 0.1004. Both 0.0999 and 0.1009 pass, though 0.101 fails.
5. **A logbook that has lost its last two characters loses every run.** Only the logbook's screen warns of it, and the next hand-in writes over the text, though the earlier entries in it were whole.
6. **With storage full, a run that's handed in is gone after a reload.** The page says that it couldn't be saved, but resets the bench, and there's no way to save it again.

## 2027-01-08, a second look

No new bug was found. Bug 1 above is still there, and its first input still gets 8 of 11. This review used the released site in Chromium, and looked where the first didn't.

### What was tried

- **The debrief's words and replays:** 130 random runs, with 405 titrations of random samples, against a separate model of the bench. The sentences on the burette's rinse, the leftover film, the bubble, the funnel, clean walls and the end point matched what had happened, and so did "Where every drop went". Each pair of replays ended as far apart as its slip's row says.
- **The demonstrator:** six samples, each from a bench spoiled by random moves, doing just what it says for three titrations. Choosing the last two always got 11 of 11.
- **Saving:** storage that the browser blocks, leaving the page and coming back after another tab's hand-in, two tabs handing in at once, a 26th run, and 15 odd answers with a reload before and after handing in.
- **The tap:** a stream in a hidden tab, through a reload, beside the fullest logbook, and on a processor slowed six times. The keys work it from the switch, the tabs and the drawing.
- **Screens and input:** every step at nine sizes from 320 by 568 up, the debrief in dark mode, four other locales, ticking by keyboard, and odd sample numbers. Nothing ran off the side. At 568 by 320, the bench or the demonstrator's advice can cover a control that has just been scrolled to.

### For the owner to decide

These all do what README.md says. They use sample 345, prepared with care and dripped, unless they say otherwise.

7. **Closing the tab loses an unfinished run, and the page doesn't ask first.** Six titrations that were ready to hand in were gone when the page was opened again.
8. **A run that never opens the tap can get 10 of 11.** Begin two titrations, add nothing, and write 2.00 to 2.05 and 1.05 to 1.10, which are within a drop. Choose both, and answer 0.0002. It's 99.79% too low, and loses only "End point", as overshooting by two drops does.
9. **The page doesn't say how far the working may be rounded.** Titers of 23.80 and 23.85 mL give 0.0953. Rounding their mean to 0.05 mL, as the burette is read, gives 0.0952 or 0.0954, and both lose "Arithmetic" with no hint. So does 0.0956, from rounding a mean of 23.85 mL to 2.39 mmol.
10. **A run that stops short is charged for splashes that added nothing to its titer.** Stream 476 drops, which is the right titer, and stop without washing down. It loses both "Splashes", at +0.0010, and "End point", at −0.0010. One wash, with no more alkali, keeps both.
11. **Two tabs that hand in within a millisecond lose one run, and neither says so.** At 20 ms apart, both were kept, so a student is unlikely to meet this.
