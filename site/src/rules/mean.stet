// The mean of some titers, the concentration that it gives, and which answers pass for that.
import ./sample { Acid }
import ./units { Milliliters, Molarity }

pub const most_titrations = 6

pub type Count = Int where 1 <= it <= most_titrations

// A mean is shown with a place more than a reading has.
pub type MeanMilliliters = Decimal(3)

pub fn concentration_from(titer: Milliliters, acid: Acid) -> Molarity {
  // 25.00 mL of the acid has as many hydrogen ions as the titer of 0.10000 mol/L alkali can take.
  claim result.units * acid.protons * 2500 == titer.units * 10_000

  Molarity.units(titer.units * 4 / acid.protons)
}

// This stays a fraction, so that it's exact.
pub data Mean { total: Milliliters, count: Count = 1 }

pub fn Mean.concentration(self, acid: Acid) -> Molarity {
  // This is the nearest five decimals to the exact result.
  claim (result.units * @count - concentration_from(@total, acid).units).abs() * 2 <= @count

  Molarity.units(divide_half_up(concentration_from(@total, acid).units, @count))
}

pub fn Mean.volume(self) -> MeanMilliliters {
  MeanMilliliters.units(divide_half_up(@total.units * 10, @count))
}

// A student may work from the exact mean, or round it to 0.01 mL with a tie going either way.
pub fn Mean.usable_forms(self) -> [Mean; 3] {
  claim result[0] == self and result[1].count == 1 and result[2].count == 1
  claim @rounds_to(result[1].total.units) and @rounds_to(result[2].total.units)
  claim every titer: Int {
    if @rounds_to(titer) {
      titer == result[1].total.units or titer == result[2].total.units
    }
  }

  (tie_up, tie_down) =
    (divide_half_up(@total.units, @count), -divide_half_up(-@total.units, @count))
  [self, Mean { total: Milliliters.units(tie_up) }, Mean { total: Milliliters.units(tie_down) }]
}

fn divide_half_up(total: Int, count: Int) -> Int { (2 * total + count).floor_div(2 * count) }

pub fn Mean.accepts(self, answer: Molarity, acid: Acid) -> Bool {
  spec exact = @concentration(acid).units
  proved require @count <= @total.units <= 5000 * @count
  claim if @works_out_to(answer.units, acid) or answer.units == exact { result }
  claim result == @works_out_near(answer.units, acid)
  claim if result and @count == 1 { (answer.units - exact).abs() * 200 <= exact }

  @usable_forms().any(mean => follows_from(answer, mean, acid))
}

// Whether the answer is as near as rounding to three significant figures would leave it, and comes
// to the same three figures as the result. A tie may go either way, in the one or the other.
fn follows_from(answer: Molarity, mean: Mean, acid: Acid) -> Bool {
  proved require 0 < mean.total.units <= 5000 * mean.count
  claim result
    == is_right_to_three_figures(answer.units, result_of(mean.total.units, acid), mean.count)
  claim if is_rounding_of(answer.units, result_of(mean.total.units, acid), mean.count) { result }

  (total, count) = (concentration_from(mean.total, acid).units, mean.count)
  if (answer.units * count - total).abs() * 2 > third_figure_of(total / count) * count {
    return false
  }

  (right, given) = (to_three_figures(total, count), to_three_figures(answer.units, 1))
  proof rounding_keeps_the_figures(answer.units, total, count, right[0])
  right.has(given[0]) or right.has(given[1])
}

// Rounds `total / count` with a tie going up, and with a tie going down.
fn to_three_figures(total: Int, count: Count) -> [Int; 2] {
  proved require 0 <= total < 100_000 * count
  claim never panics
  claim is_to_three_figures(result[0], total, count)
    and is_to_three_figures(result[1], total, count)
  claim every figures: Int {
    if is_to_three_figures(figures, total, count) { figures == result[0] or figures == result[1] }
  }

  place = third_figure_of(total / count)
  [divide_half_up(total, place * count) * place, -divide_half_up(-total, place * count) * place]
}

// An answer is read to a whole unit, so no finer place than that can be asked for.
table third_figure_of(units: Int) -> Int {
  1000..=9999       => 10
  10_000..=99_999   => 100
  100_000..=999_999 => 1000
  else              => 1
}

// Whether the answer is what the page asks for: the result of the mean, exact or rounded.
pub spec fn Mean.works_out_to(self, answer: Int, acid: Acid) -> Bool {
  is_rounding_of(answer, result_of(@total.units, acid), @count) or any titer: Int {
    @rounds_to(titer) and is_rounding_of(answer, result_of(titer, acid), 1)
  }
}

// Whether the answer is right to three figures for the mean, exact or rounded.
pub spec fn Mean.works_out_near(self, answer: Int, acid: Acid) -> Bool {
  is_right_to_three_figures(answer, result_of(@total.units, acid), @count) or any titer: Int {
    @rounds_to(titer) and is_right_to_three_figures(answer, result_of(titer, acid), 1)
  }
}

// Whether this is the mean to the nearest 0.01 mL, with a tie going either way.
spec fn Mean.rounds_to(self, titer: Int) -> Bool {
  (titer * @count - @total.units).abs() * 2 <= @count
}

spec fn result_of(titer: Int, acid: Acid) -> Int {
  if acid.protons == 2 { titer * 2 } else { titer * 4 }
}

// Whether the answer is `total / count` to five decimals, or to three or more significant figures.
// A tie may be rounded either way.
spec fn is_rounding_of(answer: Int, total: Int, count: Int) -> Bool {
  any place in [1, 10, 100, 1000] {
    answer % place == 0 and is_good_to(place, answer, total, count)
  }
}

// Being near isn't enough, since 0.0999 is as near to 0.1004 as a rounding might be.
spec fn is_right_to_three_figures(answer: Int, total: Int, count: Int) -> Bool {
  is_as_near_as_a_rounding(answer, total, count) and any figures: Int {
    is_to_three_figures(figures, answer, 1) and is_to_three_figures(figures, total, count)
  }
}

// Whether `figures` is `total / count` to three significant figures, or to five decimals if that's
// fewer. A tie may be rounded either way.
spec fn is_to_three_figures(figures: Int, total: Int, count: Int) -> Bool {
  any place in [1, 10, 100, 1000] {
    figures % place == 0
      and is_good_to(place, figures, total, count)
      and total < 1000 * place * count
  }
}

spec fn is_as_near_as_a_rounding(answer: Int, total: Int, count: Int) -> Bool {
  any place in [1, 10, 100, 1000] { is_good_to(place, answer, total, count) }
}

// Whether `place` is one that may be rounded to, and the answer is within half of it.
spec fn is_good_to(place: Int, answer: Int, total: Int, count: Int) -> Bool {
  (place == 1 or total >= 100 * place * count)
    and (answer * count - total).abs() * 2 <= place * count
}

// A rounding to three figures is its own, and one to more stays between the same two ties.
proof fn rounding_keeps_the_figures(answer: Int, total: Int, count: Count, figures: Int) {
  require 0 <= total < 100_000 * count and is_to_three_figures(figures, total, count)
  claim if is_rounding_of(answer, total, count) {
    (is_to_three_figures(answer, total, count) and is_to_three_figures(answer, answer, 1))
      or is_to_three_figures(figures, answer, 1)
  }
}
