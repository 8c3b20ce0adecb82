// All the titrations of one sample, of which the last may still be under way.
import ./bench { Bench }
import ./liquid { count_up }
import ./mean { most_titrations }
import ./move { Move, Refusal }
import ./sample { Sample }
import ./titration { Titration, bench_after, gains_no_indicator }

pub type Run { pub readonly sample: Sample, pub readonly titrations: List<Titration> }
  claim 1 <= @titrations.size <= 6
  claim every at, titration in @titrations {
    titration.sample() == @sample and (titration.bench.has_begun() or at == @titrations.size - 1)
  }
  // Each starts on just what the one before it left, so the last one's bench accounts for them all.
  claim every at, titration in @titrations {
    titration.start == bench_left_by(@sample, @titrations[..at])
  }

fn bench_left_by(sample: Sample, titrations: [Titration]) -> Bench {
  claim never panics except [count_up]
  claim not result.has_aliquot
  claim if every titration in titrations { titration.bench.has_begun() } {
    not result.has_indicator()
  }

  claim if every titration in titrations { titration.sample() == sample } {
    result.glass.sample == sample
  }

  if titrations.last() is some(titration) { titration.bench.poured_away() } else { Bench(sample) }
}

pub fn Run.new(sample: Sample) -> Run { Run { sample, titrations: [Titration(sample)] } }

// Plays each titration's moves again. It's none if a titration before the last never began.
pub fn Run.played(sample: Sample, moves: [List<Move>]) -> Run? {
  proved require 1 <= moves.size <= most_titrations
  claim never panics except [count_up]
  claim terminates
  claim if result is some(run) { run.sample == sample and run.titrations.size == moves.size }

  // So a run that's saved as its sample and its moves comes back just as it was.
  claim every saved: Run {
    if saved.sample == sample and saved.moves() == moves { result == saved }
  }

  var titrations = List<Titration>()
  for done, its_moves in moves {
    invariant titrations.size == done
    invariant every at, titration in titrations {
      titration.sample() == sample and (titration.bench.has_begun() or at == moves.size - 1)
    }

    invariant every saved: Run {
      if saved.sample == sample and saved.moves() == moves {
        titrations == saved.titrations[..done]
      }
    }

    next = Titration.starting_on(bench_left_by(sample, titrations), its_moves)
    if not next.bench.has_begun() and done < moves.size - 1 { return none }
    titrations.push(next)
  }

  Run { sample, titrations }
}

pub fn Run.moves(self) -> List<List<Move>> { @titrations.map(titration => titration.moves) }

// The titration that's on the bench.
pub fn Run.current(self) -> read Titration { @titrations[@titrations.size - 1] }

// Makes the move, or else returns why it can't be made.
pub fn Run.try_move(edit self, move: Move) -> ignorable Refusal? {
  spec last = old @titrations.size - 1
  claim @titrations.size == last + 1 and @titrations[..last] == (old @titrations)[..last]

  @titrations[@titrations.size - 1].try_move(move)
}

pub fn Run.can_repeat(self) -> Bool {
  claim result == (@current().bench.has_begun() and @titrations.size < 6)

  @current().bench.has_begun() and @titrations.size < most_titrations
}

pub fn Run.repeat(edit self) {
  require @can_repeat()
  claim @titrations == old @titrations + [@current()] and @current().moves.is_empty()

  @titrations.push(Titration.starting_on(@current().bench.poured_away()))
}

// Whatever was done in the titrations before it, one that gets no indicator shows no pink at all.
pub proof fn each_titration_needs_its_own_indicator(
  sample: Sample,
  earlier: [Titration],
  moves: [Move],
) {
  spec start = bench_left_by(sample, earlier)

  require every titration in earlier { titration.bench.has_begun() }
  require not moves.has(:add_indicator)

  claim if bench_after(start, moves) is some(bench) {
    not bench.has_indicator() and bench.shade() == :colorless and bench.cloud_size() == 0
  }

  gains_no_indicator(start, moves)
}
