// What a replay is meant to be, said of the model. The replay itself corrects the student's moves,
// and this corrects the bench that they led to.
import ./move { Move }
import ./slip { Slip }
import ./tally { Tally }

// How the titration would have ended without `slip`, or any later one. `prepared` is the bench as
// the student had it just before they began.
pub spec fn ending_without(prepared: Tally, titrating: [Move], slip: Slip) -> Tally {
  removed = Slip.all[Int(slip)..]
  titrated(put_right(prepared, removed).moved(:begin), titrating, removed.has(:splashes))
}

pub spec fn put_right(prepared: Tally, removed: [Slip]) -> Tally {
  rinsed = rinsed_right(prepared, removed)
  dry = if removed.has(:funnel) { Tally { ..rinsed, funnel: 0 } } else { rinsed }
  if removed.has(:bubble) { streamed(dry, dry.bubble) } else { dry }
}

pub spec fn rinsed_right(tally: Tally, removed: [Slip]) -> Tally {
  is_pipette_right = removed.has(:pipette_rinse)
  measured = if is_pipette_right { tally.full_measure() } else { tally.measured_acid() }
  unmeasured_acid = if removed.has(:flask_rinse) { 0 } else { tally.unmeasured_acid }
  Tally {
    ..tally,
    burette_alkali: if removed.has(:burette_rinse) {
      5000 * tally.burette
    } else {
      tally.burette_alkali
    },
    pipette_acid: if is_pipette_right { 5 * tally.acid_per_drop } else { tally.pipette_acid },
    flask_acid: measured + unmeasured_acid,
    unmeasured_acid,
    flask_alkali: if removed.has(:flask_rinse) { 0 } else { tally.flask_alkali },
  }
}

pub spec fn streamed(tally: Tally, drops: Int) -> Tally {
  if drops <= 0 { tally } else { streamed(tally, drops - 1).moved(:stream) }
}

// Follows the moves, and then drips, until the flask is past neutral.
pub spec fn titrated(tally: Tally, moves: [Move], is_washing: Bool) -> Tally {
  decreases (moves.size, max(tally.burette, 0) + max(tally.funnel, 0))

  if tally.is_past_neutral() or tally.level() >= 1000 { return tally }
  move = moves.first() else return titrated(tally.moved(:drip), moves, is_washing)
  titrated(
    if is_washing { tally.moved(move).washed() } else { tally.moved(move) },
    moves[1..],
    is_washing,
  )
}
