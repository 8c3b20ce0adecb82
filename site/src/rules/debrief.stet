// Splits a student's error among their slips, and gives the marks.
import ./mean { Mean }
import ./report { Report }
import ./sample { Sample }
import ./slip { Slip }
import ./titration { Findings, Titration }
import ./units { Milliliters, Molarity }

pub data Debrief { sample: Sample, findings: List<Findings>, report: Report }
  where findings.size == report.row_count()

pub fn Debrief.titration(self, at: Int) -> Titration {
  Titration { findings: @findings[at], row: @report.row(at) }
}

pub fn Debrief.truth(self) -> Molarity { @sample.concentration() }

pub fn Debrief.error(self) -> Molarity {
  claim never panics

  @report.answer - @truth()
}

// The result of the chosen titers' mean, once this slip and all the later ones have been taken out.
// It's these that are rounded, and not the costs between them, so the costs still add up.
pub fn Debrief.result_without(self, slip: Slip) -> Molarity {
  chosen = @report.chosen()
  total = Milliliters.units(chosen.sum(at => @titration(at).titer_without(slip).units))
  Mean { total, count: chosen.size }.concentration(@sample.acid())
}

pub fn Debrief.result_with(self, slip: Slip) -> Molarity {
  if slip.next() is some(next) { @result_without(next) } else { @report.answer }
}

pub fn Debrief.cost(self, slip: Slip) -> Molarity {
  claim never panics

  @result_with(slip) - @result_without(slip)
}

// The debrief opens on the costliest slip, or on the first lost mark if no slip cost anything.
pub fn Debrief.opening_slip(self) -> Slip {
  costliest = Slip.all.sorted_by(slip => -@cost(slip).units.abs())[0]
  if @cost(costliest) == 0.0 { @lost_marks().first() else costliest } else { costliest }
}

// The position of the chosen titration that best shows this slip.
pub fn Debrief.worst_titration(self, slip: Slip) -> Int {
  @report.chosen()
    .sorted_by(
      at => (@titration(at).earns_mark(slip), -@titration(at).titer_shift(slip).units.abs())
    )[0]
}

// Even a perfect run passes neutral by some part of its last drop. That's nobody's slip.
pub fn Debrief.last_drop(self) -> Molarity {
  claim never panics

  @result_without(:burette_rinse) - @truth()
}

// Each slip has one mark, which it has to keep in every chosen titration.
pub fn Debrief.earns_mark(self, slip: Slip) -> Bool {
  claim never panics

  if slip == :arithmetic { return @report.is_arithmetic_right(@sample.acid()) }
  @report.chosen().all(at => @titration(at).earns_mark(slip))
}

pub fn Debrief.marks(self) -> Int { Slip.all.count(slip => @earns_mark(slip)) }

pub fn Debrief.lost_marks(self) -> List<Slip> { Slip.all.filter(slip => not @earns_mark(slip)) }

// None of the error is left unexplained, and none of it is counted twice.
pub proof fn costs_add_up(debrief: Debrief) {
  claim Slip.all.sum(slip => debrief.cost(slip).units) + debrief.last_drop().units
    == debrief.report.answer.units - debrief.sample.concentration().units

  // That's the error which the student is told, and it's measured from the truth that they're told.
  claim debrief.truth() == debrief.sample.concentration()
  claim debrief.truth().units + debrief.error().units == debrief.report.answer.units
}

// The total is ten, less one for each slip that lost its mark, and those are the ones listed.
pub proof fn marks_add_up(debrief: Debrief, slip: Slip) {
  claim debrief.marks() == 10 - Slip.all.count(other => not debrief.earns_mark(other))
  claim debrief.lost_marks().has(slip) == not debrief.earns_mark(slip)
}

// A slip costs the mean of what its shifts work out to, within 0.00001 mol/L, and exactly so if
// there's one. It loses its mark if it would in any chosen titration.
pub proof fn cost_and_mark_follow_the_shifts(debrief: Debrief, slip: Slip) {
  spec chosen = debrief.report.chosen()
  spec shifts = chosen.sum(at => debrief.titration(at).titer_shift(slip).units)
  spec costs = shifts * 10_000 / (debrief.sample.acid().protons * 2500)

  require slip != :arithmetic

  claim (debrief.cost(slip).units * chosen.size - costs).abs() < chosen.size
  claim if every at in chosen { debrief.titration(at).titer_shift(slip) == 0.0 } {
    debrief.cost(slip) == 0.0
  }

  claim debrief.earns_mark(slip) == every at in chosen { debrief.titration(at).earns_mark(slip) }
}

// Whatever was done or written in a titration that's left out, only the chosen ones count.
pub proof fn what_is_left_out_changes_nothing(one: Debrief, other: Debrief, slip: Slip) {
  require one.sample == other.sample and one.report.answer == other.report.answer
  require one.report.chosen().map(at => one.titration(at))
    == other.report.chosen().map(at => other.titration(at))
  claim one.cost(slip) == other.cost(slip) and one.last_drop() == other.last_drop()
  claim one.earns_mark(slip) == other.earns_mark(slip)
}

// Arithmetic costs just what the answer adds to the result of the readings, so nothing if it's
// exact.
pub proof fn arithmetic_is_marked_by_the_readings(debrief: Debrief) {
  spec acid = debrief.sample.acid()
  claim debrief.cost(:arithmetic).units
    == debrief.report.answer.units - debrief.report.own_result(acid).units
  claim debrief.earns_mark(:arithmetic) == debrief.report.is_arithmetic_right(acid)
}

// The quote is only for show, so a run that was saved without one has the same costs and marks.
pub proof fn the_quote_is_never_marked(debrief: Debrief, slip: Slip) {
  spec unquoted = Debrief { ..debrief, report: Report { ..debrief.report, quote: none } }
  claim unquoted.cost(slip) == debrief.cost(slip)
  claim unquoted.earns_mark(slip) == debrief.earns_mark(slip)
}

// Two students do the same at the bench, choose the same titers, and each works correctly from
// their own readings, rounding or not. If just their first readings differ, or just their final
// ones, then so does just that reading's mark.
pub proof fn a_misreading_is_penalized_once(one: Debrief, other: Debrief, misread: Slip) {
  spec chosen = one.report.chosen()
  spec read_alike = if misread == :first_reading { Slip.final_reading } else { Slip.first_reading }

  require one.sample == other.sample
    and one.findings == other.findings
    and other.report.chosen() == chosen
  require misread is :first_reading | :final_reading
  require every at in chosen {
    if misread == :first_reading {
      one.report.row(at).final == other.report.row(at).final
    } else {
      one.report.row(at).first == other.report.row(at).first
    }
  }

  require one.report.is_rightly_worked(one.sample.acid())
  require other.report.is_rightly_worked(other.sample.acid())

  claim every slip: Slip {
    slip == misread or one.earns_mark(slip) == other.earns_mark(slip)
  }

  claim other.earns_mark(:arithmetic) and other.marks() >= one.marks() - 1

  // No other cost differs, apart from the answer's rounding, and a mean's in its last decimal.
  claim every slip: Slip {
    if slip.is_handling() { one.cost(slip) == other.cost(slip) }
  }

  claim (one.cost(read_alike).units - other.cost(read_alike).units).abs()
    <= if chosen.size <= 2 { 0 } else { 1 }
}
