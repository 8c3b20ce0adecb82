// Splits a student's error among their slips, and gives the marks.
import ./agreement { agree_if, agree_only_through_misreadings, titers_agree, would_have_agreed }
import ./arithmetic { is_flawless }
import ./mean { Mean }
import ./outcome { Findings, Outcome, differ_only_in }
import ./report { Report }
import ./sample { Sample }
import ./slip { Slip }
import ./units { Milliliters, Molarity }

pub data Debrief { sample: Sample, findings: List<Findings>, report: Report }
  where findings.size == report.rows.size

pub fn Debrief.outcome(self, at: Int) -> Outcome {
  Outcome { findings: @findings[at], row: @report.rows[at] }
}

pub fn Debrief.outcomes(self) -> List<Outcome> {
  claim never panics
  claim result.size == @findings.size and every at, outcome in result { outcome == @outcome(at) }
  claim result.map(outcome => outcome.row) == @report.rows

  List.filled_by(@findings.size, at => @outcome(at))
}

pub fn Debrief.chosen(self) -> List<Outcome> {
  claim never panics
  claim result.map(outcome => outcome.row) == @report.chosen()

  proof choosing_keeps_the_rows(@outcomes())
  @outcomes().filter(outcome => outcome.row.is_chosen)
}

proof fn choosing_keeps_the_rows(all: [Outcome]) {
  claim all.filter(outcome => outcome.row.is_chosen).map(outcome => outcome.row)
    == all.map(outcome => outcome.row).filter(row => row.is_chosen)

  if all.size > 0 { choosing_keeps_the_rows(all[..all.size - 1]) }
}

pub fn Debrief.chosen_positions(self) -> List<Int> {
  List.filled_by(@findings.size, at => at).filter(at => @outcome(at).row.is_chosen)
}

pub fn Debrief.truth(self) -> Molarity { @sample.concentration() }

pub fn Debrief.error(self) -> Molarity {
  claim never panics

  @report.answer - @truth()
}

// The mean of the chosen titers, once this slip and all the later ones have been taken out.
fn Debrief.mean_without(self, slip: Slip) -> Mean {
  claim never panics
  claim result.count == @chosen().size and result.total.units == total_without(@chosen(), slip)
  claim result.total.units.abs() <= 30_000

  chosen = @chosen()
  total = Milliliters.units(chosen.sum(outcome => outcome.titer_without(slip).units))
  Mean { total, count: chosen.size }
}

spec fn total_without(outcomes: [Outcome], slip: Slip) -> Int {
  outcomes.sum(outcome => outcome.titer_without(slip).units)
}

// It's these that are rounded, and not the costs between them, so the costs still add up.
pub fn Debrief.result_without(self, slip: Slip) -> Molarity {
  @mean_without(slip).concentration(@sample.acid())
}

pub fn Debrief.result_with(self, slip: Slip) -> Molarity {
  if slip.next() is some(next) { @result_without(next) } else { @report.answer }
}

pub fn Debrief.cost(self, slip: Slip) -> Molarity {
  claim never panics

  @result_with(slip) - @result_without(slip)
}

// The debrief opens on the costliest slip, or on the first to lose its mark if none cost anything.
pub fn Debrief.opening_slip(self) -> Slip {
  costliest = Slip.all.sorted_by(slip => -@cost(slip).units.abs())[0]
  if @cost(costliest) == 0.0 { @lost_slips().first() else costliest } else { costliest }
}

// The position of the chosen titration that best shows this slip.
pub fn Debrief.worst_titration(self, slip: Slip) -> Int {
  @chosen_positions()
    .sorted_by(
      at => (@outcome(at).earns_mark(slip), -@outcome(at).titer_shift(slip).units.abs())
    )[0]
}

// Even a perfect titration passes neutral by some part of its last drop. That's nobody's slip.
pub fn Debrief.last_drop(self) -> Molarity {
  claim never panics

  @result_without(:burette_rinse) - @truth()
}

// Each slip has one mark, which it has to keep in every chosen titration.
pub fn Debrief.earns_mark(self, slip: Slip) -> Bool {
  claim never panics

  if slip == :arithmetic { return arithmetic.earns_mark(@report, @sample.acid()) }
  @chosen().all(outcome => outcome.earns_mark(slip))
}

pub fn Debrief.earns_agreement(self) -> Bool {
  claim never panics

  agreement.earns_mark(@chosen())
}

pub const full_marks = Slip.all.size + 1

pub fn Debrief.marks(self) -> Int {
  Slip.all.count(slip => @earns_mark(slip)) + if @earns_agreement() { 1 } else { 0 }
}

fn Debrief.lost_slips(self) -> List<Slip> { Slip.all.filter(slip => not @earns_mark(slip)) }

// The titles of the marks that were lost.
pub fn Debrief.lost_marks(self) -> List<Text> {
  var titles = @lost_slips().map(slip => Text(slip.title))
  if not @earns_agreement() { titles.push("Agreement") }
  titles
}

// None of the error is left unexplained, and none of it is counted twice.
pub proof fn costs_add_up(debrief: Debrief) {
  claim Slip.all.sum(slip => debrief.cost(slip).units) + debrief.last_drop().units
    == debrief.report.answer.units - debrief.sample.concentration().units

  // That's the error which the student is told, and it's measured from the truth that they're told.
  claim debrief.truth() == debrief.sample.concentration()
  claim debrief.truth().units + debrief.error().units == debrief.report.answer.units
}

// The total is 11, less the marks that are listed as lost. Those are the slips that lost theirs,
// and then Agreement.
pub proof fn marks_add_up(debrief: Debrief, slip: Slip) {
  spec slips = debrief.lost_slips().map(lost => Text(lost.title))
  claim full_marks == 11 and debrief.marks() == 11 - debrief.lost_marks().size
  claim slips.size == Slip.all.count(other => not debrief.earns_mark(other))
  claim debrief.lost_slips().has(slip) == not debrief.earns_mark(slip)
  claim debrief.lost_marks()
    == if debrief.earns_agreement() { slips } else { slips + [Text("Agreement")] }
}

// Titers that agree as written earn the mark. No others do, unless a misreading came between them.
pub proof fn agreement_is_marked_by_the_titers(debrief: Debrief) {
  spec has_misread =
    not debrief.earns_mark(:first_reading) or not debrief.earns_mark(:final_reading)
  claim debrief.earns_agreement()
    == (titers_agree(debrief.report) or (has_misread and would_have_agreed(debrief.chosen())))

  // However it was read, a titer that was never checked can't get full marks.
  claim if debrief.report.chosen().size == 1 {
    not debrief.earns_agreement() and debrief.marks() <= 10
  }
}

// A slip costs the mean of what its shifts work out to, within 0.00001 mol/L, and exactly so if
// there's one. It loses its mark if it would in any chosen titration.
pub proof fn cost_and_mark_follow_the_shifts(debrief: Debrief, slip: Slip) {
  spec chosen = debrief.outcomes().filter(outcome => outcome.row.is_chosen)
  spec shifts = chosen.sum(outcome => outcome.titer_shift(slip).units)
  spec costs = if debrief.sample.acid().protons == 2 { shifts * 2 } else { shifts * 4 }

  require slip != :arithmetic

  claim (debrief.cost(slip).units * chosen.size - costs).abs() < chosen.size
  claim if every outcome in chosen { outcome.titer_shift(slip) == 0.0 } {
    debrief.cost(slip) == 0.0
  }

  claim debrief.earns_mark(slip) == every outcome in chosen { outcome.earns_mark(slip) }

  shifts_add_up(chosen, slip)
}

proof fn shifts_add_up(outcomes: [Outcome], slip: Slip) {
  claim outcomes.sum(outcome => outcome.titer_shift(slip).units)
    == total_without(outcomes, slip.next() else slip) - total_without(outcomes, slip)

  if outcomes.size > 0 { shifts_add_up(outcomes[1..], slip) }
}

// Whatever was done or written in a titration that's left out, only the chosen ones count.
pub proof fn what_is_left_out_changes_nothing(one: Debrief, other: Debrief, slip: Slip) {
  require one.sample == other.sample and one.report.answer == other.report.answer
  require one.chosen() == other.chosen()
  claim one.cost(slip) == other.cost(slip) and one.last_drop() == other.last_drop()
  claim one.earns_mark(slip) == other.earns_mark(slip)
  claim one.earns_agreement() == other.earns_agreement()
}

// Arithmetic costs just what the answer adds to the result of the readings, so nothing if it's
// exact.
pub proof fn arithmetic_is_marked_by_the_readings(debrief: Debrief) {
  spec acid = debrief.sample.acid()
  claim debrief.cost(:arithmetic).units
    == debrief.report.answer.units - debrief.report.own_result(acid).units
  claim debrief.earns_mark(:arithmetic) == arithmetic.earns_mark(debrief.report, acid)

  written_titers_add_up(debrief.chosen())
}

proof fn written_titers_add_up(outcomes: [Outcome]) {
  claim total_without(outcomes, :arithmetic)
    == outcomes.map(outcome => outcome.row).sum(row => row.titer().units)

  if outcomes.size > 0 { written_titers_add_up(outcomes[1..]) }
}

// The quote is only for show, so a run that was saved without one has the same costs and marks.
pub proof fn the_quote_is_never_marked(debrief: Debrief, slip: Slip) {
  spec unquoted = Debrief { ..debrief, report: Report { ..debrief.report, quote: none } }
  claim unquoted.cost(slip) == debrief.cost(slip)
  claim unquoted.earns_mark(slip) == debrief.earns_mark(slip)
  claim unquoted.earns_agreement() == debrief.earns_agreement()
}

// Two students do the same at the bench, choose the same titers, and each works correctly from
// their own readings, rounding or not. If just their first readings differ, or just their final
// ones, then no other slip's mark differs.
pub proof fn a_misreading_is_penalized_once(one: Debrief, other: Debrief, misread: Slip) {
  require one.sample == other.sample and differ_only_in(misread, one.chosen(), other.chosen())
  require is_flawless(one.report, one.sample.acid())
  require is_flawless(other.report, other.sample.acid())
  claim every slip: Slip {
    slip == misread or one.earns_mark(slip) == other.earns_mark(slip)
  }

  claim other.earns_mark(:arithmetic) and other.lost_slips().size <= one.lost_slips().size + 1

  // Nor is Agreement lost as well, unless the first student owed it to their own error in reading.
  claim if not one.earns_agreement() or agree_if(one.chosen(), :real) {
    other.marks() >= one.marks() - 1
  }

  prove every slip: Slip {
    slip == misread or one.earns_mark(slip) == other.earns_mark(slip)
  } by {
    misreading_moves_no_other_mark(misread, one.chosen(), other.chosen(), slip)
  }

  marks_differ_by_the_misreading(one, other, misread)
  if agree_if(one.chosen(), :real) and not other.earns_mark(misread) {
    agreement.outlasts_misreadings_if_real(misread, one.chosen(), other.chosen())
  }
}

// Getting one reading wrong instead of right loses at most one of the 11 marks, unless the titers
// agreed only through other misreadings. Then it may lose Agreement as well as its own.
pub proof fn one_misreading_loses_one_mark(right: Debrief, wrong: Debrief, misread: Slip, at: Int) {
  require right.sample == wrong.sample and differ_only_in(misread, right.chosen(), wrong.chosen())
  require is_flawless(right.report, right.sample.acid())
  require is_flawless(wrong.report, wrong.sample.acid())
  require every position, outcome in right.chosen() {
    if position == at {
      outcome.titer_shift(misread) == 0.0
    } else {
      outcome == wrong.chosen()[position]
    }
  }

  spec is_owed_to_others = agree_only_through_misreadings(right.chosen())
  claim wrong.marks() >= right.marks() - if is_owed_to_others { 2 } else { 1 }

  a_misreading_is_penalized_once(right, wrong, misread)
  marks_differ_by_the_misreading(right, wrong, misread)
  if right.earns_agreement()
      and not is_owed_to_others
      and right.earns_mark(misread)
      and not wrong.earns_mark(misread) {
    agreement.outlasts_one_misreading(misread, right.chosen(), wrong.chosen(), at)
  }
}

proof fn marks_differ_by_the_misreading(one: Debrief, other: Debrief, misread: Slip) {
  require every slip: Slip {
    slip == misread or one.earns_mark(slip) == other.earns_mark(slip)
  }

  claim other.lost_slips().size <= one.lost_slips().size + 1
  claim other.marks() >= one.marks() - 1
    or (one.earns_mark(misread)
      and one.earns_agreement()
      and not other.earns_mark(misread)
      and not other.earns_agreement())

  counts_differ_by_one_slip(
    Slip.all.map(slip => one.earns_mark(slip)),
    Slip.all.map(slip => other.earns_mark(slip)),
    Int(misread),
  )
}

proof fn counts_differ_by_one_slip(these: [Bool], those: [Bool], at: Int) {
  require these.size == those.size
    and every position, this in these { position == at or this == those[position] }
  claim those.count(kept => kept)
    >= these.count(kept => kept)
      - if 0 <= at < these.size and these[at] and not those[at] { 1 } else { 0 }

  if these.size > 0 { counts_differ_by_one_slip(these[1..], those[1..], at - 1) }
}

// A misreading moves no other slip's cost, apart from the answer's rounding. With three titers or
// more, the other reading's mean may be rounded the other way.
pub proof fn a_misreading_is_costed_once(one: Debrief, other: Debrief, misread: Slip, slip: Slip) {
  require one.sample == other.sample and differ_only_in(misread, one.chosen(), other.chosen())
  require slip != misread and slip != :arithmetic
  claim (one.cost(slip).units - other.cost(slip).units).abs() <= 1
  claim if slip != :final_reading or one.chosen().size <= 2 { one.cost(slip) == other.cost(slip) }

  misreading_shifts_nothing_else(misread, one.chosen(), other.chosen())
  if slip == :final_reading {
    cost_and_mark_follow_the_shifts(one, slip)
    cost_and_mark_follow_the_shifts(other, slip)
    shifts = one.chosen().sum(outcome => outcome.titer_shift(slip).units)
    prove shifts == other.chosen().sum(outcome => outcome.titer_shift(slip).units)
    costs = if one.sample.acid().protons == 2 { shifts * 2 } else { shifts * 4 }
    roundings_are_neighbors(one.cost(slip).units, other.cost(slip).units, costs, one.chosen().size)
  } else {
    next = slip.next() else slip
    prove one.mean_without(slip) == other.mean_without(slip)
    prove one.mean_without(next) == other.mean_without(next)
  }
}

proof fn roundings_are_neighbors(one: Int, other: Int, total: Int, count: Int) {
  require (one * count - total).abs() < count and (other * count - total).abs() < count
  claim (one - other).abs() <= 1
  claim if count <= 2 and total % 2 == 0 { one == other }
}

proof fn misreading_shifts_nothing_else(misread: Slip, these: [Outcome], those: [Outcome]) {
  spec read_alike = if misread == :first_reading { Slip.final_reading } else { Slip.first_reading }

  require differ_only_in(misread, these, those)

  claim every slip: Slip {
    if Int(slip) <= Int(Slip.first_reading) {
      total_without(these, slip) == total_without(those, slip)
    }
  }

  claim these.sum(outcome => outcome.titer_shift(read_alike).units)
    == those.sum(outcome => outcome.titer_shift(read_alike).units)

  if these.size > 0 {
    misreading_shifts_nothing_else(misread, these[1..], those[1..])
  }
}

proof fn misreading_moves_no_other_mark(
  misread: Slip,
  these: [Outcome],
  those: [Outcome],
  slip: Slip,
) {
  require differ_only_in(misread, these, those)
  claim slip == misread
    or these.all(outcome => outcome.earns_mark(slip))
      == those.all(outcome => outcome.earns_mark(slip))
}
