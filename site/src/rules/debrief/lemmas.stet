// Lemmas for the debrief's claims. None of these is a rule of the program.
part of debrief

spec fn total_without(outcomes: [Outcome], slip: Slip) -> Int {
  outcomes.sum(outcome => outcome.titer_without(slip).units)
}

proof fn choosing_keeps_the_rows(all: [Outcome]) {
  claim all.filter(outcome => outcome.row.is_chosen).map(outcome => outcome.row)
    == all.map(outcome => outcome.row).filter(row => row.is_chosen)

  if all.size > 0 { choosing_keeps_the_rows(all[..all.size - 1]) }
}

proof fn shifts_add_up(outcomes: [Outcome], slip: Slip) {
  claim outcomes.sum(outcome => outcome.titer_shift(slip).units)
    == total_without(outcomes, slip.next() else slip) - total_without(outcomes, slip)

  if outcomes.size > 0 { shifts_add_up(outcomes[1..], slip) }
}

proof fn written_titers_add_up(outcomes: [Outcome]) {
  claim total_without(outcomes, :arithmetic)
    == outcomes.map(outcome => outcome.row).sum(row => row.titer().units)

  if outcomes.size > 0 { written_titers_add_up(outcomes[1..]) }
}

proof fn misreading_moves_no_other_mark(
  misread: Slip,
  these: [Outcome],
  those: [Outcome],
  slip: Slip,
) {
  require differ_only_in(misread, these, those)
  claim slip == misread
    or these.all(outcome => outcome.earns_mark(slip))
      == those.all(outcome => outcome.earns_mark(slip))
}

proof fn marks_differ_by_the_misreading(one: Debrief, other: Debrief, misread: Slip) {
  require every slip: Slip {
    slip == misread or one.earns_mark(slip) == other.earns_mark(slip)
  }

  claim other.lost_slips().size <= one.lost_slips().size + 1
  claim other.marks() >= one.marks() - 1
    or (one.earns_mark(misread)
      and one.earns_agreement()
      and not other.earns_mark(misread)
      and not other.earns_agreement())

  counts_differ_by_one_slip(
    Slip.all.map(slip => one.earns_mark(slip)),
    Slip.all.map(slip => other.earns_mark(slip)),
    Int(misread),
  )
}

proof fn counts_differ_by_one_slip(these: [Bool], those: [Bool], at: Int) {
  require these.size == those.size
    and every position, this in these { position == at or this == those[position] }
  claim those.count(kept => kept)
    >= these.count(kept => kept)
      - if 0 <= at < these.size and these[at] and not those[at] { 1 } else { 0 }

  if these.size > 0 { counts_differ_by_one_slip(these[1..], those[1..], at - 1) }
}

proof fn agreement_outlasts_misreadings_if_real(misread: Slip, these: [Outcome], those: [Outcome]) {
  require differ_only_in(misread, these, those) and agree_if(these, :real)
  require not those.all(outcome => outcome.earns_mark(misread))
  claim agreement.earns_mark(those)
}

proof fn agreement_outlasts_one_misreading(
  misread: Slip,
  right: [Outcome],
  wrong: [Outcome],
  at: Int,
) {
  require differ_only_in(misread, right, wrong) and spoils_one_reading(misread, right, wrong, at)
  require agreement.earns_mark(right) and not agree_only_through_misreadings(right)
  require right.all(outcome => outcome.earns_mark(misread))
  require not wrong.all(outcome => outcome.earns_mark(misread))
  claim agreement.earns_mark(wrong)

  prove not wrong[at].earns_mark(misread)
  prove would_have_agreed(right)
}

proof fn misreading_shifts_nothing_else(misread: Slip, these: [Outcome], those: [Outcome]) {
  spec read_alike = if misread == :first_reading { Slip.final_reading } else { Slip.first_reading }

  require differ_only_in(misread, these, those)

  claim every slip: Slip {
    if Int(slip) <= Int(Slip.first_reading) {
      total_without(these, slip) == total_without(those, slip)
    }
  }

  claim these.sum(outcome => outcome.titer_shift(read_alike).units)
    == those.sum(outcome => outcome.titer_shift(read_alike).units)

  if these.size > 0 {
    misreading_shifts_nothing_else(misread, these[1..], those[1..])
  }
}

proof fn final_readings_cost_alike(one: Debrief, other: Debrief) {
  spec (cost, other_cost) = (one.cost(:final_reading).units, other.cost(:final_reading).units)

  require one.sample == other.sample
    and differ_only_in(:first_reading, one.chosen(), other.chosen())

  claim (cost - other_cost).abs() <= 1
  claim if one.chosen().size <= 2 { cost == other_cost }

  misreading_shifts_nothing_else(:first_reading, one.chosen(), other.chosen())
  cost_and_mark_follow_the_shifts(one, :final_reading)
  cost_and_mark_follow_the_shifts(other, :final_reading)
  shifts = one.chosen().sum(outcome => outcome.titer_shift(:final_reading).units)
  prove shifts == other.chosen().sum(outcome => outcome.titer_shift(:final_reading).units)
  costs = if one.sample.acid().protons == 2 { shifts * 2 } else { shifts * 4 }
  roundings_are_neighbors(cost, other_cost, costs, one.chosen().size)
}

proof fn roundings_are_neighbors(one: Int, other: Int, total: Int, count: Int) {
  require (one * count - total).abs() < count and (other * count - total).abs() < count
  claim (one - other).abs() <= 1
  claim if count <= 2 and total % 2 == 0 { one == other }
}
