// All the titrations of one sample, of which the last may still be under way.
import ./bench { Bench }
import ./liquid { count_up }
import ./mean { most_titrations }
import ./move { Move, Refusal }
import ./sample { Sample }
import ./titration { Titration, bench_after, gains_no_indicator }

// The moves of each titration before the last.
pub type EarlierMoves = List<List<Move>> where it.size < most_titrations

pub type Run {
  pub readonly sample: Sample,
  pub readonly earlier: List<Titration>,
  pub readonly last: Titration,
}
  claim @earlier.size + 1 <= 6
  claim @last.sample() == @sample and every titration in @earlier {
    titration.sample() == @sample and titration.bench.has_begun()
  }
  // Each starts on just what the one before it left, so the last one's bench accounts for them all.
  claim every at, titration in @earlier {
    titration.start == bench_left_by(@sample, @earlier[..at])
  }
  claim @last.start == bench_left_by(@sample, @earlier)

fn bench_left_by(sample: Sample, titrations: [Titration]) -> Bench {
  claim never panics except [count_up]
  claim not result.has_aliquot
  claim if every titration in titrations { titration.bench.has_begun() } {
    not result.has_indicator()
  }

  claim if every titration in titrations { titration.sample() == sample } {
    result.glass.sample == sample
  }

  if titrations.last() is some(titration) { titration.bench.poured_away() } else { Bench(sample) }
}

pub fn Run.new(sample: Sample) -> Run { Run { sample, earlier: [], last: Titration(sample) } }

// Plays saved moves again. It's none if a titration before the last never began.
pub fn Run.played(sample: Sample, earlier_moves: EarlierMoves, moves: [Move]) -> Run? {
  claim never panics except [count_up]
  claim terminates
  claim if result is some(run) {
    run.sample == sample and run.earlier.size == earlier_moves.size
  }

  // So a run that's saved as its sample and its moves comes back just as it was.
  claim every saved: Run {
    if saved.sample == sample
        and saved.earlier_moves() == earlier_moves
        and saved.last.moves == moves {
      result == saved
    }
  }

  var earlier = List<Titration>()
  for done, its_moves in earlier_moves {
    invariant earlier.size == done
    invariant every titration in earlier {
      titration.sample() == sample and titration.bench.has_begun()
    }

    invariant every at, titration in earlier {
      titration.start == bench_left_by(sample, earlier[..at])
    }

    invariant every saved: Run {
      if saved.sample == sample and saved.earlier_moves() == earlier_moves {
        earlier == saved.earlier[..done]
      }
    }

    next = Titration.starting_on(bench_left_by(sample, earlier), its_moves)
    if not next.bench.has_begun() { return none }
    earlier.push(next)
  }

  last = Titration.starting_on(bench_left_by(sample, earlier), moves)
  prove every saved: Run {
    if saved.sample == sample and saved.earlier_moves() == earlier_moves {
      saved.earlier == earlier and saved.last.start == last.start
    }
  }

  Run { sample, earlier, last }
}

pub fn Run.earlier_moves(self) -> EarlierMoves { @earlier.map(titration => titration.moves) }

pub fn Run.titrations(self) -> List<Titration> {
  claim every titration in result { titration.sample() == @sample }
  claim if @last.bench.has_begun() {
    every titration in result { titration.bench.has_begun() }
  }

  @earlier + [@last]
}

// Makes the move, or else returns why it can't be made.
pub fn Run.try_move(edit self, move: Move) -> ignorable Refusal? {
  claim @earlier == old @earlier

  @last.try_move(move)
}

pub fn Run.can_repeat(self) -> Bool {
  claim result == (@last.bench.has_begun() and @titrations().size < 6)

  @last.bench.has_begun() and @earlier.size + 1 < most_titrations
}

pub fn Run.repeat(edit self) {
  require @can_repeat()
  claim @earlier == (old self).titrations() and @last.moves.is_empty()

  next = Titration.starting_on(@last.bench.poured_away())
  @earlier.push(replace(edit @last, next))
}

// Whatever was done in the titrations before it, one that gets no indicator shows no pink at all.
pub proof fn each_titration_needs_its_own_indicator(
  sample: Sample,
  earlier: [Titration],
  moves: [Move],
) {
  spec start = bench_left_by(sample, earlier)

  require every titration in earlier { titration.bench.has_begun() }
  require not moves.has(:add_indicator)

  claim if bench_after(start, moves) is some(bench) {
    not bench.has_indicator() and bench.shade() == :colorless and bench.cloud_size() == 0
  }

  gains_no_indicator(start, moves)
}
