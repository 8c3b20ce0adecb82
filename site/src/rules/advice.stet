// What a demonstrator would say next. Unlike the student, they know what's really in the glass.
import ./bench { Bench, aliquot }

pub table Advice | words: Str {
  rinse_burette  | "Rinse the burette with alkali, or the water in it will dilute what you fill it with."
  fill           | "Now fill the burette with alkali."
  remove_funnel  | "Take out the funnel, before it drips."
  clear_bubble   | "See the bubble under the tap? A short stream into the waste will clear it."
  rinse_film     | "Rinse the flask with water, to get rid of the last titration's film."
  rinse_flask    | "The flask has the wrong amount of acid in it. Rinse it out with water."
  rinse_pipette  | "Rinse the pipette with acid, so that no water dilutes what it measures."
  pipette_acid   | "Pipette in the acid. A little water in the flask does no harm."
  add_indicator  | "Add indicator, or there will be nothing to see."
  read           | "All set. Read the burette, with your eye level with the meniscus."
  rough_stream   | "Start with a quick rough titration. Let it stream, and close the tap when the whole flask is pink."
  rough_stop     | "That's near enough for a rough titer. Close the tap, read the burette, then titrate again with care."
  stream         | "There's a long way to go, so let it stream."
  wash_down      | "Close the tap, and wash those splashes down."
  trickle        | "You're getting nearer. Go on at a trickle, and keep swirling."
  drip           | "Nearly there. Slow to a drip."
  one_drop       | "One drop at a time now, and swirl after each."
  stop           | "That's the end point. Read the burette, with your eye level again."
  overshot       | "That's past the end point. Read the burette anyway, and see what it cost."
}

pub fn advise(bench: Bench) -> Advice {
  if bench.has_begun() { while_titrating(bench) } else { while_preparing(bench) }
}

// A rough titration is prepared as carefully as any, but never slows down.
pub table roughly(careful: Advice) -> Advice {
  :stream or :wash_down or :trickle or :drip or :one_drop => :rough_stream
  :stop or :overshot => :rough_stop
  else               => careful
}

fn while_preparing(bench: Bench) -> Advice {
  measured_acid = if bench.has_aliquot { aliquot * bench.glass.sample.acid_per_drop() } else { 0 }

  if bench.is_diluted(:burette) { return :rinse_burette }
  if not bench.is_filled() { return :fill }
  if bench.has_funnel { return :remove_funnel }
  if bench.bubble() > 0 { return :clear_bubble }
  if bench.has_leftover_film { return :rinse_film }
  if bench.glass.at(:flask).acid != measured_acid { return :rinse_flask }
  if not bench.has_aliquot {
    return if bench.is_diluted(:pipette) { :rinse_pipette } else { :pipette_acid }
  }

  if bench.has_indicator() { :read } else { :add_indicator }
}

// Each flow is given up about two and a half seconds before it would reach the end point.
fn while_titrating(bench: Bench) -> Advice {
  if not bench.has_indicator() { return :add_indicator }
  if bench.shade() != :colorless {
    return if has_drop_to_spare(bench) { :overshot } else { :stop }
  }

  if bench.glass.drops(:funnel) > 0 { return :remove_funnel }

  splashes = bench.glass.drops(:wall)
  match bench.drops_to_neutral() {
    drops_left if drops_left > 100 => :stream
    _ if splashes > 0 => :wash_down
    26..=100 => :trickle
    7..=25 => :drip
    else => :one_drop
  }
}

// Whether the flask would be past neutral with a drop less. The shade can't tell, since water makes
// it fainter.
fn has_drop_to_spare(bench: Bench) -> Bool {
  burette = bench.glass.at(:burette)
  bench.glass.at(:flask).spare_alkali() > burette.alkali / burette.drops
}
