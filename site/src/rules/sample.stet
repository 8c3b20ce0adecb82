// The unknown acids, and the other bottles on the shelf.
import json { Json }
import ./liquid { Amount, Liquid }
import ./units { Molarity }

pub table Acid | title: Str          | formula: Str | protons: Int | equation: Str {
  hydrochloric | "hydrochloric acid" | "HCl"        | 1            | "HCl + NaOH → NaCl + H₂O"
  nitric       | "nitric acid"       | "HNO₃"       | 1            | "HNO₃ + NaOH → NaNO₃ + H₂O"
  sulfuric     | "sulfuric acid"     | "H₂SO₄"      | 2            | "H₂SO₄ + 2NaOH → Na₂SO₄ + 2H₂O"
}

pub type SampleNumber = Int where 100 <= it <= 999, "Samples are numbered from 100 to 999."

// Everything about a sample follows from its number, so a whole class can titrate the same one.
pub data Sample { number: SampleNumber }
Sample is Json

pub fn Sample.acid(self) -> Acid { Acid.all[@number % 3] }

// Every sample needs between 17.5 and 30 mL of alkali. Squaring scatters neighboring numbers.
pub fn Sample.concentration(self) -> Molarity {
  claim 7000 <= result.units * @acid().protons <= 12_000

  acidity = 700 + @number * @number * 37 % 499
  Molarity.units(acidity / @acid().protons * 10)
}

pub type Bottle = water | alkali | acid | indicator

// These are nanomoles. A drop is 0.05 mL, and the alkali is 0.1000 mol/L.
pub const alkali_per_drop = 5000
pub const indicator_per_drop = 800

pub fn Sample.acid_per_drop(self) -> Amount {
  // Nothing is lost to rounding, so the bottle holds just what the debrief calls the truth.
  claim result * 2 == @concentration().units * @acid().protons

  @concentration().units * @acid().protons / 2
}

pub fn Bottle.measure(self, drops: Amount, sample: Sample) -> Liquid {
  match self {
    :water => Liquid { drops }
    :alkali => Liquid { drops, alkali: drops * alkali_per_drop }
    :acid => Liquid { drops, acid: drops * sample.acid_per_drop() }
    :indicator => Liquid { drops, indicator: drops * indicator_per_drop }
  }
}
