// What's proved of a misreading, which the brief says is never penalized twice. Most of these
// compare two students who do the same at the bench, and choose the same titers.
part of debrief

// Whether just the two students' first readings differ, or just their final ones.
spec fn differ_only_in(misread: Slip, these: [Outcome], those: [Outcome]) -> Bool {
  misread is :first_reading | :final_reading
    and these.size == those.size
    and every at, this in these {
      this.findings == those[at].findings
        and (misread == :first_reading or this.row.first == those[at].row.first)
        and (misread == :final_reading or this.row.final == those[at].row.final)
    }
}

// Whether one student read the titration at this position exactly, and that's all that differs.
spec fn spoils_one_reading(misread: Slip, right: [Outcome], wrong: [Outcome], at: Int) -> Bool {
  every position, outcome in right {
    if position == at { outcome.titer_shift(misread) == 0.0 } else { outcome == wrong[position] }
  }
}

spec fn agree_only_through_misreadings(chosen: [Outcome]) -> Bool {
  agree_if(chosen, :written) and not chosen.all(is_well_read) and not would_have_agreed(chosen)
}

// If each works correctly from their own readings, rounding or not, no other slip's mark differs.
pub proof fn a_misreading_changes_no_other_slips_mark(one: Debrief, other: Debrief, misread: Slip) {
  require one.sample == other.sample and differ_only_in(misread, one.chosen(), other.chosen())
  require is_flawless(one.report, one.sample.acid())
    and is_flawless(other.report, one.sample.acid())
  claim every slip: Slip {
    slip == misread or one.earns_mark(slip) == other.earns_mark(slip)
  }

  claim other.earns_mark(:arithmetic) and other.lost_slips().size <= one.lost_slips().size + 1

  prove every slip: Slip {
    slip == misread or one.earns_mark(slip) == other.earns_mark(slip)
  } by {
    misreading_moves_no_other_mark(misread, one.chosen(), other.chosen(), slip)
  }

  marks_differ_by_the_misreading(one, other, misread)
}

// This counts how many of the 11 marks the second student can lose.
pub proof fn a_misreading_loses_at_most_its_own_mark_and_agreement(
  one: Debrief,
  other: Debrief,
  misread: Slip,
  at: Int,
) {
  spec (these, those, lost) = (one.chosen(), other.chosen(), one.marks() - other.marks())
  spec is_one_reading = spoils_one_reading(misread, these, those, at)

  require one.sample == other.sample and differ_only_in(misread, one.chosen(), other.chosen())
  require is_flawless(one.report, one.sample.acid())
    and is_flawless(other.report, one.sample.acid())

  claim lost <= 2

  // It's one at most if there was no Agreement to lose, or if the titers really agreed.
  claim if not one.earns_agreement() or agree_if(these, :real) { lost <= 1 }

  // It's also one for a single reading, unless the titers agreed only through other misreadings.
  claim if is_one_reading and not agree_only_through_misreadings(these) { lost <= 1 }

  a_misreading_changes_no_other_slips_mark(one, other, misread)
  marks_differ_by_the_misreading(one, other, misread)
  if not one.earns_agreement() or not one.earns_mark(misread) or other.earns_mark(misread) {
    return
  }

  if agree_if(these, :real) {
    agreement_outlasts_misreadings_if_real(misread, these, those)
  }

  if is_one_reading and not agree_only_through_misreadings(these) {
    agreement_outlasts_one_misreading(misread, these, those, at)
  }
}

// The answer's rounding may differ, and with three titers or more, the final readings' mean may be
// rounded the other way. No other cost moves.
pub proof fn a_misreading_changes_no_other_slips_cost(
  one: Debrief,
  other: Debrief,
  misread: Slip,
  slip: Slip,
) {
  require one.sample == other.sample and differ_only_in(misread, one.chosen(), other.chosen())
  require slip != misread and slip != :arithmetic
  claim (one.cost(slip).units - other.cost(slip).units).abs() <= 1
  claim if slip != :final_reading or one.chosen().size <= 2 { one.cost(slip) == other.cost(slip) }

  if slip == :final_reading {
    final_readings_cost_alike(one, other)
  } else {
    // Any other cost is the difference of two means, and the misreading is in neither.
    misreading_shifts_nothing_else(misread, one.chosen(), other.chosen())
    next = slip.next() else slip
    prove one.mean_without(slip) == other.mean_without(slip)
    prove one.mean_without(next) == other.mean_without(next)
  }
}

// Misreading only excuses titers that it really parted, however the rule for Agreement is worded.
pub proof fn a_misreading_excuses_only_titers_that_it_parted(chosen: [Outcome]) {
  require agreement.earns_mark(chosen) and not agree_if(chosen, :written)

  // Some titer was written down wrong, and not just read too high or too low at both ends.
  claim any outcome in chosen { titer_if(outcome, :written) != titer_if(outcome, :real) }

  // They were really no further apart than 0.10 mL, and the drop that each reading is forgiven.
  claim every one in chosen {
    every other in chosen { titer_if(one, :real) - titer_if(other, :real) <= 10 + 4 * 5 }
  }
}
