// All the titrations of one sample, of which the last may still be under way.
import ./bench { Bench }
import ./liquid { count_up }
import ./mean { most_titrations }
import ./move { Move, Refusal }
import ./run { Run, bench_after, gains_no_indicator }
import ./sample { Sample }

// The moves of each titration before the last.
pub type EarlierMoves = List<List<Move>> where it.size < most_titrations

pub type Series {
  pub readonly sample: Sample,
  pub readonly earlier: List<Run>,
  pub readonly last: Run,
}
  claim @earlier.size + 1 <= 6
  claim @last.sample() == @sample
    and every run in @earlier { run.sample() == @sample and run.bench.has_begun() }
  // Each starts on just what the one before it left, so the last one's bench accounts for them all.
  claim every at, run in @earlier { run.start == bench_left_by(@sample, @earlier[..at]) }
  claim @last.start == bench_left_by(@sample, @earlier)

fn bench_left_by(sample: Sample, runs: [Run]) -> Bench {
  claim never panics except [count_up]
  claim not result.has_aliquot
  claim if every run in runs { run.bench.has_begun() } { not result.has_indicator() }
  claim if every run in runs { run.sample() == sample } { result.glass.sample == sample }

  if runs.last() is some(run) { run.bench.poured_away() } else { Bench(sample) }
}

pub fn Series.new(sample: Sample) -> Series { Series { sample, earlier: [], last: Run(sample) } }

// Plays saved moves again. It's none if a titration before the last never began.
pub fn Series.played(sample: Sample, earlier_moves: EarlierMoves, moves: [Move]) -> Series? {
  claim never panics except [count_up]
  claim terminates
  claim if result is some(series) {
    series.sample == sample and series.earlier.size == earlier_moves.size
  }

  // So a series that's saved as its sample and its moves comes back just as it was.
  claim every saved: Series {
    if saved.sample == sample
        and saved.earlier_moves() == earlier_moves
        and saved.last.moves == moves {
      result == saved
    }
  }

  var earlier = List<Run>()
  for done, its_moves in earlier_moves {
    invariant earlier.size == done
    invariant every run in earlier { run.sample() == sample and run.bench.has_begun() }
    invariant every at, run in earlier { run.start == bench_left_by(sample, earlier[..at]) }
    invariant every saved: Series {
      if saved.sample == sample and saved.earlier_moves() == earlier_moves {
        earlier == saved.earlier[..done]
      }
    }

    next = Run.starting_on(bench_left_by(sample, earlier), its_moves)
    if not next.bench.has_begun() { return none }
    earlier.push(next)
  }

  last = Run.starting_on(bench_left_by(sample, earlier), moves)
  prove every saved: Series {
    if saved.sample == sample and saved.earlier_moves() == earlier_moves {
      saved.earlier == earlier and saved.last.start == last.start
    }
  }

  Series { sample, earlier, last }
}

pub fn Series.earlier_moves(self) -> EarlierMoves { @earlier.map(run => run.moves) }

pub fn Series.runs(self) -> List<Run> {
  claim every run in result { run.sample() == @sample }
  claim if @last.bench.has_begun() {
    every run in result { run.bench.has_begun() }
  }

  @earlier + [@last]
}

// Makes the move, or else returns why it can't be made.
pub fn Series.attempt(edit self, move: Move) -> ignorable Refusal? {
  claim @earlier == old @earlier

  @last.attempt(move)
}

pub fn Series.can_repeat(self) -> Bool {
  claim result == (@last.bench.has_begun() and @runs().size < 6)

  @last.bench.has_begun() and @earlier.size + 1 < most_titrations
}

pub fn Series.repeat(edit self) {
  require @can_repeat()
  claim @earlier == (old self).runs() and @last.moves.is_empty()

  next = Run.starting_on(@last.bench.poured_away())
  @earlier.push(replace(edit @last, next))
}

// Whatever was done in the titrations before it, one that gets no indicator shows no pink at all.
pub proof fn each_titration_needs_its_own_indicator(sample: Sample, earlier: [Run], moves: [Move]) {
  spec start = bench_left_by(sample, earlier)

  require every run in earlier { run.bench.has_begun() }
  require not moves.has(:add_indicator)

  claim if bench_after(start, moves) is some(bench) {
    not bench.has_indicator() and bench.shade() == :colorless and bench.cloud_size() == 0
  }

  gains_no_indicator(start, moves)
}
