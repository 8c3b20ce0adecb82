// What a student hands in, and the marking of its arithmetic. Nothing here can see the bench, so
// the arithmetic can only be marked against the student's own readings.
import json { Json }
import ./sample { Acid }
import ./units { Milliliters, Molarity }

pub type Reading = Milliliters where 0.00 <= it <= 50.00

// This leaves room for an answer that has confused milliliters with liters.
pub type Answer = Molarity where 0.0 <= it <= 1000.0

pub data Report {
  first: Reading,
  final: Reading,
  // Costs and marks go by this, which is the answer rounded to five decimals.
  answer: Answer,
  // This is the answer with the student's own figures. Older runs were saved without it.
  quote: Text? = none,
} where first < final

Report is Json

pub fn Report.titer(self) -> Milliliters { @final - @first }

pub fn concentration_from(titer: Milliliters, acid: Acid) -> Molarity {
  // 25.00 mL of the acid has as many hydrogen ions as the titer of 0.10000 mol/L alkali can take.
  claim result.units * acid.protons * 2500 == titer.units * 10_000

  Molarity.units(titer.units * 4 / acid.protons)
}

// What the student's own readings work out to.
pub fn Report.own_result(self, acid: Acid) -> Molarity {
  claim result.units * acid.protons * 2500 == (@final.units - @first.units) * 10_000

  concentration_from(@titer(), acid)
}

// Whether the answer is what the page asks for: the result of the readings, either exact or rounded
// to three or more significant figures. A tie may be rounded either way.
pub spec fn Report.is_rightly_worked(self, acid: Acid) -> Bool {
  exact = @own_result(acid).units
  @answer.units == exact or any place in [10, 100, 1000] {
    @answer.units % place == 0 and is_good_to(place, @answer.units, exact)
  }
}

// Whether `place` is that of the third figure or a later one, and the answer is within half of it.
spec fn is_good_to(place: Int, answer: Int, exact: Int) -> Bool {
  exact >= 100 * place and (answer - exact).abs() * 2 <= place
}

pub fn Report.is_arithmetic_right(self, acid: Acid) -> Bool {
  spec exact = @own_result(acid).units
  claim if @is_rightly_worked(acid) { result }

  // An answer that's further out than such a rounding could leave it never passes.
  claim if result {
    @answer.units == exact
      or any place in [10, 100, 1000] { is_good_to(place, @answer.units, exact) }
  }

  // Nor does one that's out by more than half a percent.
  claim if result { (@answer.units - exact).abs() * 200 <= exact }

  agrees(@answer, @own_result(acid).units)
}

// Whether the answer is as near as rounding to three significant figures would leave it.
fn agrees(answer: Molarity, exact_units: Int) -> Bool {
  (answer.units - exact_units).abs() <= half_of_third_figure(exact_units)
}

table half_of_third_figure(units: Int) -> Int {
  1000..=9999       => 5
  10_000..=99_999   => 50
  100_000..=999_999 => 500
  else              => 0
}

pub table Blunder | hint: Str {
  no_subtraction  | "It looks as if you used the final reading without taking away the first."
  wrong_ratio     | "It looks as if you used the wrong mole ratio. Check the equation."
  swapped_volumes | "It looks as if you swapped the two volumes."
  power_of_ten    | "The digits are right, but the decimal point isn't. Check your mL and L."
}

// The common mistake that would give this wrong answer, if there is one.
pub fn Report.likely_blunder(self, acid: Acid) -> Blunder? {
  claim never panics

  if @is_arithmetic_right(acid) { return none }
  Blunder.all.first_where(
    blunder => @answers_after(blunder, acid).any(units => @could_be_rounded_from(units, blunder))
  )
}

// A blunder's result can be of any size, and needn't be a whole number of units. The student may
// round it to three figures.
fn Report.could_be_rounded_from(self, units: F64, blunder: Blunder) -> Bool {
  third_figure = F64(10).pow(units.log10().floor() - 2.0)
  if blunder == :power_of_ten and @quote is some(quote) {
    // Only a quote that's negative, or far smaller than any blunder's result, isn't a plain number.
    quoted = quote.to_float() else return false

    // The hair over a half keeps a float's own error from deciding a tie.
    return (quoted * 100_000.0).is_near(units, third_figure * 0.500_000_001)
  }

  // Reading what they typed has rounded it again, to a unit.
  @answer != 0.0 and F64(@answer.units).is_near(units, third_figure / 2.0 + 0.5)
}

fn Report.answers_after(self, blunder: Blunder, acid: Acid) -> List<F64> {
  right = F64(@own_result(acid).units)
  match blunder {
    :no_subtraction => [F64(concentration_from(@final, acid).units)]
    :wrong_ratio => [right * 2.0, if acid.protons == 2 { right * 4.0 } else { right / 2.0 }]
    :swapped_volumes => [10_000.0 * 2500.0 / F64(@titer().units * acid.protons)]
    :power_of_ten => [0.001, 0.01, 0.1, 10.0, 100.0, 1000.0].map(power => right * power)
  }
}
