// What's proved of every debrief's costs and marks.
part of debrief

// None of the error is left unexplained, and none of it is counted twice.
pub proof fn costs_add_up(debrief: Debrief) {
  claim Slip.all.sum(slip => debrief.cost(slip).units) + debrief.last_drop().units
    == debrief.report.answer.units - debrief.sample.concentration().units

  // That's the error which the student is told, and it's measured from the truth that they're told.
  claim debrief.truth() == debrief.sample.concentration()
  claim debrief.truth().units + debrief.error().units == debrief.report.answer.units
}

// The total is 11, less the marks that are listed as lost. Those are the slips that lost theirs,
// and then Agreement.
pub proof fn marks_add_up(debrief: Debrief, slip: Slip) {
  spec slips = debrief.lost_slips().map(lost => Text(lost.title))
  claim full_marks == 11 and debrief.marks() == 11 - debrief.lost_marks().size
  claim slips.size == Slip.all.count(other => not debrief.earns_mark(other))
  claim debrief.lost_slips().has(slip) == not debrief.earns_mark(slip)
  claim debrief.lost_marks()
    == if debrief.earns_agreement() { slips } else { slips + [Text("Agreement")] }
}

// Titers that agree as written earn the mark. No others do, unless a misreading came between them.
pub proof fn agreement_is_marked_by_the_titers(debrief: Debrief) {
  spec has_misread =
    not debrief.earns_mark(:first_reading) or not debrief.earns_mark(:final_reading)
  claim debrief.earns_agreement()
    == (titers_agree(debrief.report) or (has_misread and would_have_agreed(debrief.chosen())))

  // However it was read, a titer that was never checked can't get full marks.
  claim if debrief.report.chosen().size == 1 {
    not debrief.earns_agreement() and debrief.marks() <= 10
  }
}

// A slip costs the mean of what its shifts work out to, within 0.00001 mol/L, and exactly so if
// there's one. It loses its mark if it would in any chosen titration.
pub proof fn cost_and_mark_follow_the_shifts(debrief: Debrief, slip: Slip) {
  spec chosen = debrief.outcomes().filter(outcome => outcome.row.is_chosen)
  spec shifts = chosen.sum(outcome => outcome.titer_shift(slip).units)
  spec costs = if debrief.sample.acid().protons == 2 { shifts * 2 } else { shifts * 4 }

  require slip != :arithmetic

  claim (debrief.cost(slip).units * chosen.size - costs).abs() < chosen.size
  claim if every outcome in chosen { outcome.titer_shift(slip) == 0.0 } {
    debrief.cost(slip) == 0.0
  }

  claim debrief.earns_mark(slip) == every outcome in chosen { outcome.earns_mark(slip) }

  shifts_add_up(chosen, slip)
}

// Whatever was done or written in a titration that's left out, only the chosen ones count.
pub proof fn what_is_left_out_changes_nothing(one: Debrief, other: Debrief, slip: Slip) {
  require one.sample == other.sample and one.report.answer == other.report.answer
  require one.chosen() == other.chosen()
  claim one.cost(slip) == other.cost(slip) and one.last_drop() == other.last_drop()
  claim one.earns_mark(slip) == other.earns_mark(slip)
  claim one.earns_agreement() == other.earns_agreement()
}

// Arithmetic costs just what the answer adds to the result of the readings, so nothing if it's
// exact.
pub proof fn arithmetic_is_marked_by_the_readings(debrief: Debrief) {
  spec acid = debrief.sample.acid()
  claim debrief.cost(:arithmetic).units
    == debrief.report.answer.units - debrief.report.own_result(acid).units
  claim debrief.earns_mark(:arithmetic) == arithmetic.earns_mark(debrief.report, acid)

  written_titers_add_up(debrief.chosen())
}

// The quote can decide a hint, but no cost or mark. So a run that was saved without one has the
// same costs and marks.
pub proof fn the_quote_is_never_marked(debrief: Debrief, slip: Slip) {
  spec unquoted = Debrief { ..debrief, report: Report { ..debrief.report, quote: none } }
  claim unquoted.cost(slip) == debrief.cost(slip)
  claim unquoted.earns_mark(slip) == debrief.earns_mark(slip)
  claim unquoted.earns_agreement() == debrief.earns_agreement()
}
