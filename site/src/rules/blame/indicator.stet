// Lemmas that adding indicator moves no level, in a run or in its replays.
part of blame

proof fn findings_ignore_indicator(run: Run, findings: Findings) {
  spec prepared = run.start.tally().played(without_indicator(run.preparation()))
  spec titration = without_indicator(run.titration())

  require findings.are_of(run)

  claim findings.first_level == prepared.level()
  claim findings.final_level == prepared.moved(:begin).played(titration).level()
  claim every slip: Slip {
    if slip.is_handling() {
      findings.replayed_titers[Int(slip)] == ending_without(prepared, titration, slip).titer()
    }
  }

  splits_at_its_beginning(run)
  playing_ignores_indicator(run.start.tally(), run.preparation())

  // That settles the first level, and this settles the final one.
  playing_ignores_indicator(beginning(run), run.titration())
  prove every slip: Slip {
    ending_without(prepared, run.titration(), slip) == ending_without(prepared, titration, slip)
  } by {
    spec removed = Slip.all[Int(slip)..]
    replaying_ignores_indicator(
      put_right(prepared, removed).moved(:begin),
      run.titration(),
      removed.has(:splashes),
    )
  }
}

proof fn playing_ignores_indicator(tally: Tally, moves: [Move]) {
  claim tally.played(moves) == tally.played(without_indicator(moves))

  if moves.size > 0 { playing_ignores_indicator(tally, moves[..moves.size - 1]) }
}

proof fn replaying_ignores_indicator(tally: Tally, moves: [Move], is_washing: Bool) {
  require if is_washing { tally == tally.washed() }
  decreases moves.size
  claim titrated(tally, moves, is_washing) == titrated(tally, without_indicator(moves), is_washing)

  if moves.size > 0 {
    spec next = tally.moved(moves[0])
    replaying_ignores_indicator(
      if is_washing { next.washed() } else { next },
      moves[1..],
      is_washing,
    )
  }
}
