// What a student hands in, and the marking of its arithmetic. Nothing here can see the bench, so
// the arithmetic can only be marked against the student's own readings.
import json { Json }
import ./arithmetic
import ./mean { Mean, concentration_from, most_titrations }
import ./sample { Acid }
import ./units { Milliliters, Molarity }

pub type Reading = Milliliters where 0.00 <= it <= 50.00

// This leaves room for an answer that has confused milliliters with liters.
pub type Answer = Molarity where 0.0 <= it <= 1000.0

// One titration's row in the results table.
pub data Row { first: Reading, final: Reading, is_chosen: Bool } where first < final
Row is Json

pub fn Row.titer(self) -> Milliliters {
  claim result.units == @final.units - @first.units

  @final - @first
}

pub type Rows = List<Row> where 1 <= it.size <= most_titrations

pub data Report {
  rows: Rows,
  // Costs and marks go by this, which is the answer rounded to five decimals.
  answer: Answer,
  // This is the answer with the student's own figures. Older runs were saved without it.
  quote: Text? = none,
} where rows.any(row => row.is_chosen)

pub fn Report.chosen(self) -> List<Row> {
  claim 1 <= result.size <= @rows.size

  @rows.filter(row => row.is_chosen)
}

fn mean_titer_of(rows: [Row]) -> Mean {
  proved require 1 <= rows.size <= most_titrations
  claim never panics
  claim result.count == rows.size and result.total.units == rows.sum(row => row.titer().units)
  claim result.count <= result.total.units <= 5000 * result.count

  Mean { total: Milliliters.units(rows.sum(row => row.titer().units)), count: rows.size }
}

pub fn Report.mean_titer(self) -> Mean { mean_titer_of(@chosen()) }

// What the student's own readings work out to.
pub fn Report.own_result(self, acid: Acid) -> Molarity {
  spec ticked = @rows.filter(row => row.is_chosen)
  spec total = ticked.sum(row => row.titer().units) * if acid.protons == 2 { 2 } else { 4 }

  // This is the result of the ticked titers' mean, to the nearest five decimals.
  claim (result.units * ticked.size - total).abs() * 2 <= ticked.size

  @mean_titer().concentration(acid)
}

// Where several fit an answer, the first is named.
pub table Blunder | hint: Str {
  every_titer     | "It looks as if you averaged every titer. Use just the ones that you ticked."
  no_subtraction  | "It looks as if you used the final reading without taking away the first."
  wrong_ratio     | "It looks as if you used the wrong mole ratio. Check the equation."
  swapped_volumes | "It looks as if you swapped the two volumes."
  power_of_ten    | "The digits are right, but the decimal point isn't. Check your mL and L."
  rounding        | "That's close. You may have rounded too early, or too far."
}

// The common mistake that would give this wrong answer, if there is one.
pub fn Report.likely_blunder(self, acid: Acid) -> Blunder? {
  spec exact = @own_result(acid).units
  spec is_close = (@answer.units - exact).abs() * 100 <= exact
  claim never panics

  // An answer that passes gets no hint, and one that fails within 1% is never left without one.
  claim if arithmetic.earns_mark(self, acid) {
    result is none
  } else if is_close {
    result is not none
  }

  // No answer that's further out is called close.
  claim if result == :rounding { is_close }

  if arithmetic.earns_mark(self, acid) { return none }
  Blunder.all.first_where(blunder => @could_come_from(blunder, acid))
}

fn Report.could_come_from(self, blunder: Blunder, acid: Acid) -> Bool {
  if blunder == :rounding {
    return (@answer - @own_result(acid)).abs() * 100 <= @own_result(acid)
  }

  @answers_after(blunder, acid).any(units => @could_be_rounded_from(units, blunder))
}

// A blunder's result can be of any size, and needn't be a whole number of units. The student may
// round it to three figures.
fn Report.could_be_rounded_from(self, units: F64, blunder: Blunder) -> Bool {
  if blunder == :power_of_ten and @quote is some(quote) {
    // Only a quote that's negative, or far smaller than any blunder's result, isn't a plain number.
    quoted = quote.to_float() else return false
    return has_figures_of(quoted * 100_000.0, units)
  }

  // Reading what they typed has rounded it again, to a unit.
  @answer != 0.0 and F64(@answer.units).is_near(units, third_figure(units) / 2.0 + 0.5)
}

// This is the arithmetic's own rule, for numbers that five decimals can't hold.
fn has_figures_of(quoted: F64, exact: F64) -> Bool {
  place = third_figure(exact)
  below = (exact / place).floor() * place
  is_within_a_rounding(quoted, exact)
    and [below, below + place].any(
      figures => is_within_a_rounding(figures, exact) and is_within_a_rounding(figures, quoted)
    )
}

// The hair over a half keeps a float's own error from deciding a tie.
fn is_within_a_rounding(value: F64, exact: F64) -> Bool {
  value.is_near(exact, third_figure(exact) * 0.500_000_001)
}

fn third_figure(value: F64) -> F64 { F64(10).pow(value.log10().floor() - 2.0) }

fn Report.answers_after(self, blunder: Blunder, acid: Acid) -> List<F64> {
  used = match blunder {
    // If every titer was chosen, this is the right mean, and no blunder.
    :every_titer if @chosen().size == @rows.size => return []
    :every_titer => mean_titer_of(@rows)
    :no_subtraction => Mean {
      total: Milliliters.units(@chosen().sum(row => row.final.units)),
      count: @chosen().size,
    }
    else => @mean_titer()
  }

  used.usable_forms().flat_map(mean => answers_from(mean, blunder, acid))
}

fn answers_from(mean: Mean, blunder: Blunder, acid: Acid) -> List<F64> {
  right = F64(concentration_from(mean.total, acid).units) / F64(mean.count)
  match blunder {
    :every_titer | :no_subtraction => [right]
    :wrong_ratio => [right * 2.0, if acid.protons == 2 { right * 4.0 } else { right / 2.0 }]
    :swapped_volumes => [10_000.0 * 2500.0 * F64(mean.count) / F64(mean.total.units * acid.protons)]
    :power_of_ten => [0.001, 0.01, 0.1, 10.0, 100.0, 1000.0].map(power => right * power)
    // This leads to no answer in particular.
    :rounding => []
  }
}
