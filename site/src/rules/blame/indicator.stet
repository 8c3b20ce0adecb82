// Lemmas that adding indicator moves no level, in a titration or in its replays.
part of blame

proof fn findings_ignore_indicator(titration: Titration, findings: Findings) {
  spec prepared = titration.start.tally().played(without_indicator(titration.preparing_moves()))
  spec titrating = without_indicator(titration.titrating_moves())

  require findings.are_of(titration)

  claim findings.first_level == prepared.level()
  claim findings.final_level == prepared.moved(:begin).played(titrating).level()
  claim every slip: Slip {
    if slip.is_handling() {
      findings.replayed_titers[Int(slip)] == ending_without(prepared, titrating, slip).titer()
    }
  }

  splits_at_its_beginning(titration)
  playing_ignores_indicator(titration.start.tally(), titration.preparing_moves())

  // That settles the first level, and this settles the final one.
  playing_ignores_indicator(beginning(titration), titration.titrating_moves())
  prove every slip: Slip {
    ending_without(prepared, titration.titrating_moves(), slip)
      == ending_without(prepared, titrating, slip)
  } by {
    spec removed = Slip.all[Int(slip)..]
    replaying_ignores_indicator(
      put_right(prepared, removed).moved(:begin),
      titration.titrating_moves(),
      removed.has(:splashes),
    )
  }
}

proof fn playing_ignores_indicator(tally: Tally, moves: [Move]) {
  claim tally.played(moves) == tally.played(without_indicator(moves))

  if moves.size > 0 { playing_ignores_indicator(tally, moves[..moves.size - 1]) }
}

proof fn replaying_ignores_indicator(tally: Tally, moves: [Move], is_washing: Bool) {
  require if is_washing { tally == tally.washed() }
  decreases moves.size
  claim titrated(tally, moves, is_washing) == titrated(tally, without_indicator(moves), is_washing)

  if moves.size > 0 {
    spec next = tally.moved(moves[0])
    replaying_ignores_indicator(
      if is_washing { next.washed() } else { next },
      moves[1..],
      is_washing,
    )
  }
}
