// What phenolphthalein shows. Nothing here knows more than what the liquid holds.
import ./liquid { Liquid }
import ./sample { indicator_per_drop }

pub table Shade | label: Str {
  colorless     | "colorless"
  faint         | "faint pink"
  pink          | "pink"
  magenta       | "deep magenta"
}

// Less than a drop is too little to show, so it counts as none.
pub fn has_indicator(liquid: Liquid) -> Bool { liquid.indicator >= indicator_per_drop }

// How deep the pink is, from 0 for none to 100.
pub fn pinkness(liquid: Liquid) -> Int {
  claim 0 <= result <= 100
  claim (result > 0) == (liquid.indicator >= indicator_per_drop and liquid.alkali > liquid.acid)

  if not has_indicator(liquid) or liquid.spare_alkali() <= 0 { return 0 }

  // The first trace of spare alkali has to be plain to see, since it's the signal to stop.
  20 + min(80, liquid.spare_alkali() / max(liquid.drops, 1))
}

pub fn shade(liquid: Liquid) -> Shade {
  claim (result != :colorless)
    == (liquid.indicator >= indicator_per_drop and liquid.alkali > liquid.acid)

  match pinkness(liquid) {
    0 => :colorless
    1..=29 => :faint
    30..=69 => :pink
    else => :magenta
  }
}

// Until it's swirled in, fresh alkali makes a pink cloud in an acid flask. This is the cloud's size
// in percent, which is the fresh alkali's share of the acid that it found there.
pub fn cloud_size(liquid: Liquid, unswirled: Int) -> Int {
  claim 0 <= result <= 100
  claim if result > 0 { liquid.indicator >= indicator_per_drop and unswirled > 0 }

  // A cloud fills the flask only when there's no acid left, so it can't pass for an end point
  // sooner.
  claim (result == 100)
    == (liquid.indicator >= indicator_per_drop and unswirled > 0 and liquid.alkali == liquid.acid)

  if not has_indicator(liquid) or unswirled <= 0 or liquid.spare_alkali() > 0 { return 0 }
  unswirled * 100 / (unswirled - liquid.spare_alkali())
}

// Washing down the walls with pure water can neither fake an end point nor hide one.
pub proof fn water_never_moves_the_end_point(liquid: Liquid, diluted: Liquid) {
  require diluted == Liquid { ..liquid, drops: diluted.drops }
  claim (shade(liquid) == :colorless) == (shade(diluted) == :colorless)
}
