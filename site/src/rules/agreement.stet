// Whether titers agree, and the mark for that.
import ./outcome { Outcome }
import ./report { Report }
import ./slip { Slip }
import ./units { Milliliters }

pub const widest_agreement: Milliliters = 0.10

// Whether the chosen titers agree as they were written.
pub fn titers_agree(report: Report) -> Bool {
  spec chosen = report.chosen()
  claim result
    == (chosen.size >= 2 and every one in chosen {
      every other in chosen { one.titer().units - other.titer().units <= 10 }
    })

  agree(report.chosen().map(row => row.titer()))
}

// How far apart the chosen titers are as written, or none if there's just one.
pub fn written_spread(report: Report) -> Milliliters? {
  spread_of(report.chosen().map(row => row.titer()))
}

fn agree(titers: [Milliliters]) -> Bool {
  proved require every titer in titers { -5000 <= titer.units <= 5000 }
  claim result
    == (titers.size >= 2 and every one in titers {
      every other in titers { one.units - other.units <= 10 }
    })

  spread_of(titers) is some(spread) and spread <= widest_agreement
}

fn spread_of(titers: [Milliliters]) -> Milliliters? {
  proved require every titer in titers { -5000 <= titer.units <= 5000 }
  claim never panics

  if titers.size < 2 { return none }
  units = titers.map(titer => titer.units)
  Milliliters.units((try units.max()) - (try units.min()))
}

// The mark goes by the titers as written. But a misreading has lost a mark of its own, and is never
// penalized twice, so it's enough that they'd have agreed with no misreading at all.
pub fn earns_mark(chosen: [Outcome]) -> Bool {
  claim result
    == (agree_if(chosen, :written) or (not chosen.all(is_well_read) and would_have_agreed(chosen)))

  if agree(chosen.map(outcome => outcome.row.titer())) { return true }
  if chosen.all(is_well_read) { return false }

  agree(chosen.map(outcome => outcome.titer_without(:first_reading)))
    or agree(chosen.map(corrected_titer))
}

pub fn is_well_read(outcome: Outcome) -> Bool {
  outcome.earns_mark(:first_reading) and outcome.earns_mark(:final_reading)
}

fn corrected_titer(outcome: Outcome) -> Milliliters {
  outcome.row.titer()
    - penalized_shift(outcome, :first_reading)
    - penalized_shift(outcome, :final_reading)
}

// A reading that's near enough to keep its mark stands as it was written.
fn penalized_shift(outcome: Outcome, reading: Slip) -> Milliliters {
  if outcome.earns_mark(reading) { 0.0 } else { outcome.titer_shift(reading) }
}

// The readings may be taken as written, each put right if it's over a drop out, or as they really
// were. They're all taken the same way.
pub type Taken = written | corrected | real

spec fn reading(written: Milliliters, level: Int, taken: Taken) -> Int {
  is_misread = (written.units - level * 5).abs() > 5
  if taken == :real or (taken == :corrected and is_misread) { level * 5 } else { written.units }
}

pub spec fn titer_if(outcome: Outcome, taken: Taken) -> Int {
  reading(outcome.row.final, outcome.findings.final_level, taken)
    - reading(outcome.row.first, outcome.findings.first_level, taken)
}

pub spec fn agree_if(chosen: [Outcome], taken: Taken) -> Bool {
  chosen.size >= 2 and every one in chosen {
    every other in chosen { titer_if(one, taken) - titer_if(other, taken) <= 10 }
  }
}

pub spec fn would_have_agreed(chosen: [Outcome]) -> Bool {
  agree_if(chosen, :real) or agree_if(chosen, :corrected)
}
