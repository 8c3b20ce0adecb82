// What the debrief says may have gone wrong, when an answer loses the mark for arithmetic.
import ./arithmetic
import ./mean { Mean, concentration_from }
import ./report { Answer, Report, mean_titer_of }
import ./sample { Acid }
import ./three_figures
import ./units { Milliliters }

// A common mistake that leads to a particular wrong answer. Where several fit, the first is named.
pub table Blunder | words: Str {
  every_titer     | "It looks as if you averaged every titer. Use just the ones that you ticked."
  no_subtraction  | "It looks as if you used the final reading without taking away the first."
  wrong_ratio     | "It looks as if you used the wrong mole ratio. Check the equation."
  swapped_volumes | "It looks as if you swapped the two volumes."
  power_of_ten    | "The digits are right, but the decimal point isn't. Check your mL and L."
}

pub type Hint = blunder(Blunder) | rounding

pub fn Hint.words(self) -> Str {
  match self {
    :blunder(blunder) => blunder.words
    :rounding => "That's close. You may have rounded too early, or too far."
  }
}

pub fn hint_for(report: Report, acid: Acid) -> Hint? {
  spec exact = report.own_result(acid).units
  spec is_close = (report.answer.units - exact).abs() * 100 <= exact
  claim never panics

  // An answer that passes gets no hint, and one that fails within 1% is never left without one.
  claim if arithmetic.earns_mark(report, acid) {
    result is none
  } else if is_close {
    result is not none
  }

  // No answer that's further out is called close.
  claim if result == :rounding { is_close }

  if arithmetic.earns_mark(report, acid) { return none }
  if Blunder.all.first_where(it => it.explains(report, acid)) is some(blunder) {
    return :blunder(blunder)
  }

  own_result = report.own_result(acid)
  if (report.answer - own_result).abs() * 100 <= own_result { :rounding } else { none }
}

fn Blunder.explains(self, report: Report, acid: Acid) -> Bool {
  means = (@mean_used(report) else return false).usable_forms()

  // The other hints only guess, but this one says that the digits on show are right. So it goes by
  // the quote, since five decimals would turn both 0.0000952 and 0.000104 into 0.00010.
  if self == :power_of_ten and report.quote is some(quote) {
    return means.any(mean => has_right_digits(quote, mean, acid))
  }

  means.flat_map(mean => @results_from(mean, acid)).any(units => is_roughly(report.answer, units))
}

// What a student who made this blunder took for their mean titer, or none if they can't have.
fn Blunder.mean_used(self, report: Report) -> Mean? {
  chosen = report.chosen()
  match self {
    :every_titer if chosen.size == report.rows.size => none
    :every_titer => mean_titer_of(report.rows)
    :no_subtraction => Mean {
      total: Milliliters.units(chosen.sum(row => row.final.units)),
      count: chosen.size,
    }
    :wrong_ratio | :swapped_volumes | :power_of_ten => report.mean_titer()
  }
}

const slipped_powers = [0.001, 0.01, 0.1, 10.0, 100.0, 1000.0]

// These are in units of 0.00001 mol/L. They can be of any size, and needn't be whole.
fn Blunder.results_from(self, mean: Mean, acid: Acid) -> List<F64> {
  right = F64(concentration_from(mean.total, acid).units) / F64(mean.count)
  match self {
    :every_titer | :no_subtraction => [right]
    :wrong_ratio => [right * 2.0, if acid.protons == 2 { right * 4.0 } else { right / 2.0 }]
    :swapped_volumes => [10_000.0 * 2500.0 * F64(mean.count) / F64(mean.total.units * acid.protons)]
    :power_of_ten => slipped_powers.map(power => right * power)
  }
}

// The student may have rounded to three figures, and reading what they typed has rounded it again.
fn is_roughly(answer: Answer, units: F64) -> Bool {
  third_place = F64(10).pow(units.log10().floor() - 2.0)
  answer != 0.0 and F64(answer.units).is_near(units, third_place / 2.0 + 0.5)
}

// Whether the quote would pass with its decimal point moved. Both it and the result are counted in
// units of 10⁻¹⁰ mol/L, so that a quote's six figures are whole even for the smallest result.
fn has_right_digits(quote: Str, mean: Mean, acid: Acid) -> Bool {
  proved require 0 < mean.total.units <= 5000 * mean.count

  // Only a quote that's negative, or far smaller than any result, isn't a plain number.
  quoted = quote.to_float() else return false
  total = concentration_from(mean.total, acid).units * 100_000
  slipped_powers
    .filter_map(power => u32.of(try (quoted / power * 1e10).round().to_int()))
    .any(answer => three_figures.passes(answer, total, mean.count))
}
