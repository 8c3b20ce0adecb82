// The mean of some titers, and the concentration that it gives.
import ./sample { Acid }
import ./units { Milliliters, Molarity }

pub const most_titrations = 6

pub type Count = Int where 1 <= it <= most_titrations

// A mean is shown with a place more than a reading has.
pub type MeanMilliliters = Decimal(3)

pub fn concentration_from(titer: Milliliters, acid: Acid) -> Molarity {
  // 25.00 mL of the acid has as many hydrogen ions as the titer of 0.10000 mol/L alkali can take.
  claim result.units * acid.protons * 2500 == titer.units * 10_000

  Molarity.units(titer.units * 4 / acid.protons)
}

// This stays a fraction, so that it's exact.
pub data Mean { total: Milliliters, count: Count = 1 }

pub fn Mean.concentration(self, acid: Acid) -> Molarity {
  // This is the nearest five decimals to the exact result.
  claim (result.units * @count - concentration_from(@total, acid).units).abs() * 2 <= @count

  Molarity.units(divide_half_up(concentration_from(@total, acid).units, @count))
}

pub fn Mean.volume(self) -> MeanMilliliters {
  MeanMilliliters.units(divide_half_up(@total.units * 10, @count))
}

// A student may work from the exact mean, or round it to 0.01 mL with a tie going either way.
pub fn Mean.usable_forms(self) -> [Mean; 3] {
  claim result[0] == self and result[1].count == 1 and result[2].count == 1
  claim @rounds_to(result[1].total.units) and @rounds_to(result[2].total.units)
  claim every titer: Int {
    if @rounds_to(titer) {
      titer == result[1].total.units or titer == result[2].total.units
    }
  }

  (tie_up, tie_down) =
    (divide_half_up(@total.units, @count), -divide_half_up(-@total.units, @count))
  [self, Mean { total: Milliliters.units(tie_up) }, Mean { total: Milliliters.units(tie_down) }]
}

pub fn divide_half_up(total: Int, count: Int) -> Int { (2 * total + count).floor_div(2 * count) }

// Whether this is the mean to the nearest 0.01 mL, with a tie going either way.
pub spec fn Mean.rounds_to(self, titer: Int) -> Bool {
  (titer * @count - @total.units).abs() * 2 <= @count
}
