// Runs for the tests to share.
import ./move { Move }
import ./run { Run }
import ./sample { Sample }

// This is 0.0919 mol/L hydrochloric acid. Its 500 drops neutralize 459.5 drops of alkali, so the
// 460th turns it pink. Its burette is filled to 2.00 mL.
pub const sample_102 = Sample { number: 102 }

pub fn streams(drops: Size) -> List<Move> { List.filled(drops, Move.stream) }

pub fn drips(drops: Size) -> List<Move> { List.filled(drops, Move.drip) }

// This leaves the meniscus at 2.40 mL.
pub fn careful_preparation() -> List<Move> {
  rinses: List<Move> = [:rinse(:burette, :solution), :rinse(:pipette, :solution)]
  rinses + [:fill, :remove_funnel] + streams(8) + [:pipette_acid, :add_indicator, :begin]
}

pub fn careful_run() -> Run { Run(sample_102, careful_preparation() + drips(460)) }

// Sample 345 is 0.0950 mol/L hydrochloric acid, which the 476th drop takes past neutral. This
// prepares it with care but no indicator, and begins from 2.00 mL.
pub fn run_of_345(titration: [Move]) -> Run {
  burette: List<Move> = [:rinse(:burette, :solution), :fill, :remove_funnel]
  flask: List<Move> = [:rinse(:pipette, :solution), :pipette_acid, :begin]
  Run(Sample { number: 345 }, burette + streams(19) + flask + titration)
}

// This makes every slip in handling, and runs from 2.00 mL to 26.75 mL.
pub fn sloppy_run() -> Run {
  preparation: List<Move> = [:rinse(:flask, :solution), :fill, :pipette_acid, :add_indicator]
  Run(sample_102, preparation + [:begin] + streams(500))
}

// Any moves at all, each repeated, with just enough added to get the titration under way.
pub fn wild_run(sample: Sample, before: [(Move, u8)], after: [(Move, u8)]) -> Run {
  var run = Run(sample, repeated(before))
  if not run.bench.is_filled() { run.attempt(:fill) }
  for move in [Move.pipette_acid, :begin] + repeated(after) { run.attempt(move) }
  run
}

fn repeated(bursts: [(Move, u8)]) -> List<Move> {
  bursts.flat_map(
    ((move, times)) => List.filled(if move is :drip | :stream { Int(times) } else { 1 }, move)
  )
}
