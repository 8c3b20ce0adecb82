// The mark for titers that agree.
import ./report { agree }
import ./slip { Slip }
import ./titration { Titration }
import ./units { Milliliters }

// The mark goes by the titers as written. But a misreading has lost a mark of its own, and is never
// penalized twice, so it's enough that they'd have agreed without it.
pub fn earns_mark(chosen: [Titration]) -> Bool {
  if agree(chosen.map(titration => titration.row.titer())) { return true }
  if chosen.all(is_well_read) { return false }

  agree(chosen.map(titration => titration.titer_without(:first_reading)))
    or agree_once_corrected(chosen, first: true)
    or agree_once_corrected(chosen, final: true)
    or agree_once_corrected(chosen, first: true, final: true)
}

fn is_well_read(titration: Titration) -> Bool {
  titration.earns_mark(:first_reading) and titration.earns_mark(:final_reading)
}

fn agree_once_corrected(chosen: [Titration], first: Bool = false, final: Bool = false) -> Bool {
  agree(chosen.map(titration => corrected_titer(titration, first, final)))
}

fn corrected_titer(titration: Titration, first: Bool, final: Bool) -> Milliliters {
  var titer = titration.row.titer()
  if first { titer -= penalized_shift(titration, :first_reading) }
  if final { titer -= penalized_shift(titration, :final_reading) }
  titer
}

// A reading that's near enough to keep its mark stands as it was written.
fn penalized_shift(titration: Titration, reading: Slip) -> Milliliters {
  if titration.earns_mark(reading) { 0.0 } else { titration.titer_shift(reading) }
}
