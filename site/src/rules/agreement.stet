// The mark for titers that agree.
import ./report { agree }
import ./slip { Slip }
import ./titration { Titration, differ_only_in }
import ./units { Milliliters }

// The mark goes by the titers as written. But a misreading has lost a mark of its own, and is never
// penalized twice, so it's enough that they'd have agreed without it.
pub fn earns_mark(chosen: [Titration]) -> Bool {
  claim result
    == (agree_if(chosen, :written, :written)
      or (not chosen.all(is_well_read) and would_have_agreed(chosen)))

  if agree(chosen.map(titration => titration.row.titer())) { return true }
  if chosen.all(is_well_read) { return false }

  agree(chosen.map(titration => titration.titer_without(:first_reading)))
    or agree_once_corrected(chosen, first: true)
    or agree_once_corrected(chosen, final: true)
    or agree_once_corrected(chosen, first: true, final: true)
}

fn is_well_read(titration: Titration) -> Bool {
  titration.earns_mark(:first_reading) and titration.earns_mark(:final_reading)
}

fn agree_once_corrected(chosen: [Titration], first: Bool = false, final: Bool = false) -> Bool {
  claim result == agree_if(
    chosen,
    if first { :corrected } else { :written },
    if final { :corrected } else { :written },
  )

  agree(chosen.map(titration => corrected_titer(titration, first, final)))
}

fn corrected_titer(titration: Titration, first: Bool, final: Bool) -> Milliliters {
  var titer = titration.row.titer()
  if first { titer -= penalized_shift(titration, :first_reading) }
  if final { titer -= penalized_shift(titration, :final_reading) }
  titer
}

// A reading that's near enough to keep its mark stands as it was written.
fn penalized_shift(titration: Titration, reading: Slip) -> Milliliters {
  if titration.earns_mark(reading) { 0.0 } else { titration.titer_shift(reading) }
}

// A reading may be taken as it was written, put right if it's over a drop out, or as it really was.
pub type Taken = written | corrected | real

spec fn reading(written: Milliliters, level: Int, taken: Taken) -> Int {
  is_misread = (written.units - level * 5).abs() > 5
  if taken == :real or (taken == :corrected and is_misread) { level * 5 } else { written.units }
}

spec fn titer(titration: Titration, first: Taken, final: Taken) -> Int {
  reading(titration.row.final, titration.findings.final_level, final)
    - reading(titration.row.first, titration.findings.first_level, first)
}

pub spec fn agree_if(chosen: [Titration], first: Taken, final: Taken) -> Bool {
  chosen.size >= 2 and every one in chosen {
    every other in chosen { titer(one, first, final) - titer(other, first, final) <= 10 }
  }
}

pub spec fn would_have_agreed(chosen: [Titration]) -> Bool {
  agree_if(chosen, :real, :real) or agree_if(chosen, :corrected, :corrected)
}

// Misreading only excuses titers that it really parted, however the rule above is worded.
pub proof fn excuses_only_what_misreading_parted(chosen: [Titration]) {
  require earns_mark(chosen) and not agree_if(chosen, :written, :written)

  // Some titer was written down wrong, and not just read too high or too low at both ends.
  claim any titration in chosen {
    titer(titration, :written, :written) != titer(titration, :real, :real)
  }

  // They were really no further apart than 0.10 mL, and the drop that each reading is forgiven.
  claim every one in chosen {
    every other in chosen {
      titer(one, :real, :real) - titer(other, :real, :real) <= 10 + 4 * 5
    }
  }
}

pub proof fn outlasts_misreadings_if_real(misread: Slip, these: [Titration], those: [Titration]) {
  require differ_only_in(misread, these, those) and agree_if(these, :real, :real)
  require not those.all(titration => titration.earns_mark(misread))
  claim earns_mark(those)
}

pub proof fn outlasts_one_misreading(
  misread: Slip,
  right: [Titration],
  wrong: [Titration],
  at: Int,
) {
  require differ_only_in(misread, right, wrong) and earns_mark(right)
  require every position, titration in right {
    if position == at {
      titration.titer_shift(misread) == 0.0
    } else {
      titration == wrong[position]
    }
  }

  require right.all(titration => titration.earns_mark(misread))
  require not wrong.all(titration => titration.earns_mark(misread))
  claim earns_mark(wrong)

  prove not wrong[at].earns_mark(misread)

  agree_alike_once_corrected(misread, right, wrong, at, :written)
  agree_alike_once_corrected(misread, right, wrong, at, :corrected)
}

proof fn agree_alike_once_corrected(
  misread: Slip,
  right: [Titration],
  wrong: [Titration],
  at: Int,
  other: Taken,
) {
  require differ_only_in(misread, right, wrong)
  require every position, titration in right {
    if position == at {
      titration.titer_shift(misread) == 0.0 and not wrong[at].earns_mark(misread)
    } else {
      titration == wrong[position] and titration.earns_mark(misread)
    }
  }

  claim if misread == :first_reading {
    if agree_if(right, :written, other) or agree_if(right, :corrected, other) {
      agree_if(wrong, :corrected, other)
    }
  } else {
    if agree_if(right, other, :written) or agree_if(right, other, :corrected) {
      agree_if(wrong, other, :corrected)
    }
  }
}
