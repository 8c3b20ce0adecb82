// Splits a student's error among their slips, and gives the marks. What's proved of those is in
// debrief/costs_and_marks.stet and debrief/misreading.stet.
import ./agreement { agree_if, is_well_read, titer_if, titers_agree, would_have_agreed }
import ./arithmetic { is_flawless }
import ./mean { Mean }
import ./outcome { Findings, Outcome }
import ./report { Report }
import ./sample { Sample }
import ./slip { Slip }
import ./units { Milliliters, Molarity }

part debrief/costs_and_marks
part debrief/lemmas
part debrief/misreading

pub data Debrief { sample: Sample, findings: List<Findings>, report: Report }
  where findings.size == report.rows.size

pub fn Debrief.outcome(self, at: Int) -> Outcome {
  Outcome { findings: @findings[at], row: @report.rows[at] }
}

pub fn Debrief.outcomes(self) -> List<Outcome> {
  claim never panics
  claim result.size == @findings.size and every at, outcome in result { outcome == @outcome(at) }
  claim result.map(outcome => outcome.row) == @report.rows

  List.filled_by(@findings.size, at => @outcome(at))
}

pub fn Debrief.chosen(self) -> List<Outcome> {
  claim never panics
  claim result.map(outcome => outcome.row) == @report.chosen()

  proof choosing_keeps_the_rows(@outcomes())
  @outcomes().filter(outcome => outcome.row.is_chosen)
}

pub fn Debrief.chosen_positions(self) -> List<Int> {
  List.filled_by(@findings.size, at => at).filter(at => @outcome(at).row.is_chosen)
}

pub fn Debrief.truth(self) -> Molarity { @sample.concentration() }

pub fn Debrief.error(self) -> Molarity {
  claim never panics

  @report.answer - @truth()
}

// The mean of the chosen titers, once this slip and all the later ones have been taken out.
fn Debrief.mean_without(self, slip: Slip) -> Mean {
  claim never panics
  claim result.count == @chosen().size and result.total.units == total_without(@chosen(), slip)
  claim result.total.units.abs() <= 30_000

  chosen = @chosen()
  total = Milliliters.units(chosen.sum(outcome => outcome.titer_without(slip).units))
  Mean { total, count: chosen.size }
}

// It's these that are rounded, and not the costs between them, so the costs still add up.
pub fn Debrief.result_without(self, slip: Slip) -> Molarity {
  @mean_without(slip).concentration(@sample.acid())
}

pub fn Debrief.result_with(self, slip: Slip) -> Molarity {
  if slip.next() is some(next) { @result_without(next) } else { @report.answer }
}

pub fn Debrief.cost(self, slip: Slip) -> Molarity {
  claim never panics

  @result_with(slip) - @result_without(slip)
}

// The debrief opens on the costliest slip, or on the first to lose its mark if none cost anything.
pub fn Debrief.opening_slip(self) -> Slip {
  costliest = Slip.all.sorted_by(slip => -@cost(slip).units.abs())[0]
  if @cost(costliest) == 0.0 { @lost_slips().first() else costliest } else { costliest }
}

// The position of the chosen titration that best shows this slip.
pub fn Debrief.worst_titration(self, slip: Slip) -> Int {
  @chosen_positions()
    .sorted_by(
      at => (@outcome(at).earns_mark(slip), -@outcome(at).titer_shift(slip).units.abs())
    )[0]
}

// Even a perfect titration passes neutral by some part of its last drop. That's nobody's slip.
pub fn Debrief.last_drop(self) -> Molarity {
  claim never panics

  @result_without(:burette_rinse) - @truth()
}

// Each slip has one mark, which it has to keep in every chosen titration.
pub fn Debrief.earns_mark(self, slip: Slip) -> Bool {
  claim never panics

  if slip == :arithmetic { return arithmetic.earns_mark(@report, @sample.acid()) }
  @chosen().all(outcome => outcome.earns_mark(slip))
}

pub fn Debrief.earns_agreement(self) -> Bool {
  claim never panics

  agreement.earns_mark(@chosen())
}

pub const full_marks = Slip.all.size + 1

pub fn Debrief.marks(self) -> Int {
  Slip.all.count(slip => @earns_mark(slip)) + if @earns_agreement() { 1 } else { 0 }
}

fn Debrief.lost_slips(self) -> List<Slip> { Slip.all.filter(slip => not @earns_mark(slip)) }

// The titles of the marks that were lost.
pub fn Debrief.lost_marks(self) -> List<Text> {
  var titles = @lost_slips().map(slip => Text(slip.title))
  if not @earns_agreement() { titles.push("Agreement") }
  titles
}
