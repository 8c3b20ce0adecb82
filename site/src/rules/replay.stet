// Plays a student's own moves again on the bench that they started from, with slips taken out.
import ./bench { Bench }
import ./liquid { count_up }
import ./move { Move }
import ./slip { Slip }
import ./tally { Tally, alkali_lasts, stays_sound }
import ./titration { Titration }
import ./what_if { ending_without, put_right, rinsed_right, streamed, titrated }

// The titration as it would have gone without `slip`, or any slip that comes after it. Taking them
// out from the last to the first makes each replay differ from the one before by a single slip.
pub fn without(titration: Titration, slip: Slip) -> Titration {
  require titration.bench.has_begun() and slip.is_handling()
  claim never panics except [count_up]
  claim terminates
  claim result.bench.has_begun() and result.bench.shade() != :colorless
  claim result.bench.tally()
    == ending_without(titration.prepared(), titration.titrating_moves(), slip)

  removed = Slip.all[Int(slip)..]
  var replay = prepare(titration.start, titration.preparing_moves(), removed)
  titrate(edit replay, titration.titrating_moves(), removed)
  replay
}

// The titration with `slip` left in, and just the later ones taken out.
pub fn keeping(titration: Titration, slip: Slip) -> Titration {
  require titration.bench.has_begun()
  claim never panics except [count_up]

  if slip.next() is some(next) and next.is_handling() {
    without(titration, next)
  } else {
    titration
  }
}

// Gets rid of what the wash or the last titration left in the glassware.
fn clean_start(start: Bench, removed: [Slip]) -> Titration {
  proved require not start.has_aliquot
  claim never panics except [count_up]
  claim result.bench.tally() == rinsed_right(start.tally(), removed)

  var replay = Titration.starting_on(
    if removed.has(:burette_rinse) { start.with_pure_alkali() } else { start }
  )
  if removed.has(:pipette_rinse) { replay.try_move(:rinse(:pipette, :solution)) }
  if removed.has(:flask_rinse) { replay.try_move(:rinse(:flask, :water)) }
  replay
}

fn prepare(start: Bench, moves: [Move], removed: [Slip]) -> Titration {
  proved require not start.has_aliquot
  proved require not moves.has(:begin) and start.tally().played(moves).can_begin()
  claim never panics except [count_up]
  claim result.bench.has_begun() and result.bench.has_indicator()
  claim result.bench.glass.drops(:wall) == 0
  claim result.bench.tally() == put_right(start.tally().played(moves), removed).moved(:begin)

  var replay = clean_start(start, removed)
  for done, move in moves {
    spec actual = start.tally().played(moves[..done])

    invariant actual.is_sound() and not actual.has_begun
    invariant replay.bench.tally() == rinsed_right(actual, removed)

    proof stays_sound(actual, move)
    proof correcting_a_move_corrects_the_bench(actual, move, removed)
    replay.try_move(corrected(move, removed))
  }

  if removed.has(:funnel) { replay.try_move(:remove_funnel) }
  if removed.has(:bubble) {
    spec dry = replay.bench.tally()
    for drops in 0..replay.bench.bubble() {
      invariant replay.bench.tally() == streamed(dry, drops) and replay.bench.tally().can_begin()
      invariant replay.bench.bubble() == dry.bubble - drops

      replay.try_move(:stream)
    }
  }

  if not replay.bench.has_indicator() { replay.try_move(:add_indicator) }
  replay.try_move(:begin)
  replay
}

fn corrected(move: Move, removed: [Slip]) -> Move {
  match move {
    :rinse(:burette, _) if removed.has(:burette_rinse) => :rinse(:burette, :solution)
    :rinse(:pipette, _) if removed.has(:pipette_rinse) => :rinse(:pipette, :solution)
    :rinse(:flask, _) if removed.has(:flask_rinse) => :rinse(:flask, :water)
    else => move
  }
}

proof fn correcting_a_move_corrects_the_bench(actual: Tally, move: Move, removed: [Slip]) {
  require actual.is_sound() and not actual.has_begun
  claim rinsed_right(actual, removed).moved(corrected(move, removed))
    == rinsed_right(actual.moved(move), removed)
}

// A student stops by the color and not by a count, so the replay does too. It follows their moves
// until the first pink, and goes on a drop at a time if they stopped before that.
fn titrate(edit replay: Titration, moves: [Move], removed: [Slip]) {
  spec is_washing = removed.has(:splashes)
  spec ending = titrated(old replay.bench.tally(), moves, is_washing)
  proved require replay.bench.has_begun() and replay.bench.has_indicator()
  proved require replay.bench.glass.drops(:wall) == 0
  claim never panics except [count_up]
  claim terminates
  claim replay.bench.has_begun() and replay.bench.shade() != :colorless
  claim replay.bench.tally() == ending

  for done, move in moves {
    invariant replay.bench.has_begun() and replay.bench.has_indicator()
    invariant titrated(replay.bench.tally(), moves[done..], is_washing) == ending

    proof if replay.bench.shade() == :colorless { alkali_lasts(replay.bench.tally()) }
    if replay.bench.shade() != :colorless { return }
    replay.try_move(move)
    if removed.has(:splashes) and replay.bench.glass.drops(:wall) > 0 {
      replay.try_move(:wash_down)
    }
  }

  while replay.bench.shade() == :colorless {
    invariant titrated(replay.bench.tally(), [], is_washing) == ending
    decreases replay.bench.tally().above_tap()

    proof alkali_lasts(replay.bench.tally())
    if replay.try_move(:drip) is not none { panic("a filled burette holds enough for any sample") }
  }
}
