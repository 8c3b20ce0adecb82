// A run is a bench together with the moves that led to it, so that it can be played again.
import ./bench { Bench }
import ./move { Move, Refusal }
import ./sample { Sample }

pub type Run { pub readonly moves: List<Move>, pub readonly bench: Bench }

// Any move that the bench refuses is left out, as it would have been at the time.
pub fn Run.new(sample: Sample, moves: [Move] = []) -> Run {
  var run = Run { moves: [], bench: Bench(sample) }
  for move in moves { run.attempt(move) }
  run
}

// Makes the move, or else returns why it can't be made.
pub fn Run.attempt(edit self, move: Move) -> ignorable Refusal? {
  @bench.apply(move) catch refusal { return refusal }
  @moves.push(move)
  none
}

pub fn Run.sample(self) -> Sample { @bench.glass.sample }

pub fn Run.preparation(self) -> [Move] { @moves[..(@moves.find(:begin) else @moves.size)] }

pub fn Run.titration(self) -> [Move] { @moves[min(@preparation().size + 1, @moves.size)..] }

// The bench as the titration began, and then after each drop through the tap.
pub fn Run.drop_by_drop(self) -> List<Bench> {
  var played = Run(@sample(), @preparation() + [Move.begin])
  var benches = List<Bench>()
  for move in @titration() {
    if move is :drip | :stream { benches.push(played.bench) }
    played.attempt(move)
  }

  benches.push(played.bench)
  benches
}
