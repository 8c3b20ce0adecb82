// Liquid is counted in whole drops, and what's dissolved in it in whole nanomoles.

pub type Amount = Int where it >= 0

// Nothing limits how often a student rinses, so a running total could overflow, after a billion
// moves or more. Every total grows here, so that a proof can make this its one exception.
pub fn count_up(edit total: Amount, more: Amount) { total += more }

// Acid and alkali are both still counted after they have neutralized each other, so that each can
// be traced back to its bottle. `acid` counts hydrogen ions, and `alkali` hydroxide ions.
pub data Liquid { drops: Amount = 0, acid: Amount = 0, alkali: Amount = 0, indicator: Amount = 0 }

// The alkali that no acid has neutralized. It's negative while there is acid to spare.
pub fn Liquid.spare_alkali(self) -> Int { @alkali - @acid }

// This takes every acid to be strong, and allows for the ions of the water itself.
pub fn Liquid.ph(self) -> F64 {
  require @drops > 0

  moles_per_liter = F64(@spare_alkali()) * 1e-9 / (F64(@drops) * 0.05e-3)
  7.0 + (moles_per_liter / 2e-7).asinh() / F64(10).ln()
}

pub fn Liquid.add(edit self, other: Liquid) {
  count_up(edit @drops, other.drops)
  count_up(edit @acid, other.acid)
  count_up(edit @alkali, other.alkali)
  count_up(edit @indicator, other.indicator)
}

// A share of this much can be worked out without overflow, and no glass comes near holding it.
pub spec fn Liquid.is_small(self) -> Bool {
  @drops <= 100_000 and @acid + @alkali + @indicator <= 100_000_000
}

// Moves some drops, with their share of all that's dissolved.
pub fn pour(edit from: Liquid, edit to: Liquid, drops: Amount) {
  require drops <= from.drops
  proved require drops == from.drops or from.is_small()
  claim never panics except [count_up]
  claim from.drops == old from.drops - drops and to.drops == old to.drops + drops
  claim from.acid + to.acid == old from.acid + old to.acid
  claim from.alkali + to.alkali == old from.alkali + old to.alkali
  claim from.indicator + to.indicator == old from.indicator + old to.indicator

  // The drops take their share of each thing that's dissolved, rounded down.
  claim if drops > 0 {
    to.acid - old to.acid == old from.acid * drops / old from.drops
      and to.alkali - old to.alkali == old from.alkali * drops / old from.drops
      and to.indicator - old to.indicator == old from.indicator * drops / old from.drops
  }

  // Nothing that was dissolved stays behind in a vessel that has been emptied.
  claim if from.drops == 0 { from == Liquid {} }

  poured = Liquid {
    drops,
    acid: share(from.acid, drops, from.drops),
    alkali: share(from.alkali, drops, from.drops),
    indicator: share(from.indicator, drops, from.drops),
  }

  from.drops -= poured.drops
  from.acid -= poured.acid
  from.alkali -= poured.alkali
  from.indicator -= poured.indicator
  to.add(poured)
}

// This rounds down, so an odd nanomole stays in the vessel for a later drop.
fn share(amount: Amount, part: Amount, whole: Amount) -> Amount {
  require part <= whole
  proved require part == whole or (part <= 100_000 and amount <= 100_000_000)
  claim never panics
  claim result <= amount
  claim if whole > 0 { result * whole <= amount * part < (result + 1) * whole }

  if part == whole { amount } else { amount * part / whole }
}
