pub type Milliliters = Decimal(2)

// Moles per liter. Five places hold the result of any two readings exactly.
pub type Molarity = Decimal(5)

pub const drops_per_ml = 20

pub fn volume_of(drops: Int) -> Milliliters { Milliliters.units(drops * 5) }

expect volume_of(drops_per_ml) == 1.00
