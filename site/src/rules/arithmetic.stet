// The mark for arithmetic. Nothing here can see the bench, so it can only go by the student's own
// readings.
import ./mean { concentration_from }
import ./report { Report }
import ./sample { Acid }
import ./three_figures { is_rounded_correctly, should_pass }

pub fn earns_mark(report: Report, acid: Acid) -> Bool {
  claim never panics
  claim result == deserves_mark(report, acid)
  claim if is_flawless(report, acid) { result }
  claim if report.answer == report.own_result(acid) { result }

  report.mean_titer().usable_forms().any(mean => {
    total = concentration_from(mean.total, acid).units
    three_figures.passes(report.answer.units, total, mean.count)
  })
}

// Whether the answer is right to three figures for the mean titer, exact or rounded to 0.01 mL.
spec fn deserves_mark(report: Report, acid: Acid) -> Bool {
  (answer, mean) = (report.answer.units, report.mean_titer())
  should_pass(answer, result_of(mean.total.units, acid), mean.count) or any titer: Int {
    mean.rounds_to(titer) and should_pass(answer, result_of(titer, acid), 1)
  }
}

// Whether the student did just what the page asks. That's more than it takes to earn the mark.
pub spec fn is_flawless(report: Report, acid: Acid) -> Bool {
  (answer, mean) = (report.answer.units, report.mean_titer())
  is_rounded_correctly(answer, result_of(mean.total.units, acid), mean.count) or any titer: Int {
    mean.rounds_to(titer) and is_rounded_correctly(answer, result_of(titer, acid), 1)
  }
}

spec fn result_of(titer: Int, acid: Acid) -> Int {
  if acid.protons == 2 { titer * 2 } else { titer * 4 }
}

// This follows from the rule, but uses none of its definitions, so it would catch a slip in those.
pub proof fn a_pass_from_one_titer_is_within_half_a_percent(report: Report, acid: Acid) {
  spec exact = report.own_result(acid).units

  require report.chosen().size == 1 and earns_mark(report, acid)

  claim (report.answer.units - exact).abs() * 200 <= exact
}
