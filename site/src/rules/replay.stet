// Plays a student's own moves again on a fresh bench, with slips taken out.
import ./move { Move }
import ./run { Run }
import ./slip { Slip }

// The run as it would have gone without `slip`, or any slip that comes after it. Taking them out
// from the last to the first makes each replay differ from the one before by a single slip.
pub fn without(run: Run, slip: Slip) -> Run {
  require run.bench.has_begun() and slip.is_handling()

  removed = Slip.all[Int(slip)..]
  var replay = Run(run.sample())
  prepare(edit replay, run.preparation(), removed)
  titrate(edit replay, run.titration(), removed)
  replay
}

// The run with `slip` left in, and just the later ones taken out.
pub fn keeping(run: Run, slip: Slip) -> Run {
  if slip.next() is some(next) and next.is_handling() { without(run, next) } else { run }
}

fn prepare(edit replay: Run, moves: [Move], removed: [Slip]) {
  if removed.has(:burette_rinse) { replay.attempt(:rinse(:burette, :solution)) }
  if removed.has(:pipette_rinse) { replay.attempt(:rinse(:pipette, :solution)) }
  for move in moves { replay.attempt(corrected(move, removed)) }

  if removed.has(:funnel) { replay.attempt(:remove_funnel) }
  if removed.has(:bubble) {
    for _ in 0..replay.bench.bubble() { replay.attempt(:stream) }
  }

  if not replay.bench.has_indicator() { replay.attempt(:add_indicator) }
  replay.attempt(:begin)
}

fn corrected(move: Move, removed: [Slip]) -> Move {
  match move {
    :rinse(:burette, _) if removed.has(:burette_rinse) => :rinse(:burette, :solution)
    :rinse(:pipette, _) if removed.has(:pipette_rinse) => :rinse(:pipette, :solution)
    :rinse(:flask, _) if removed.has(:flask_rinse) => :rinse(:flask, :water)
    else => move
  }
}

// A student stops by the color and not by a count, so the replay does too. It follows their moves
// until the first pink, and goes on a drop at a time if they stopped before that.
fn titrate(edit replay: Run, moves: [Move], removed: [Slip]) {
  for move in moves {
    if replay.bench.shade() != :colorless { return }
    replay.attempt(move)
    if removed.has(:splashes) and replay.bench.glass.drops(:wall) > 0 { replay.attempt(:wash_down) }
  }

  while replay.bench.shade() == :colorless {
    if replay.attempt(:drip) is not none { panic("a filled burette holds enough for any sample") }
  }
}
