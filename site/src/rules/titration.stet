// One titration, from its preparation on. It has the bench that it started from, the moves since
// then and the bench that they led to, so that it can be played again.
import ./bench { Bench }
import ./liquid { count_up }
import ./move { Move, Refusal }
import ./sample { Sample }
import ./tally { Tally }

pub type Titration {
  pub readonly start: Bench,
  pub readonly moves: List<Move>,
  pub readonly bench: Bench,
}
  claim not @start.has_aliquot and @start.glass.sample == @bench.glass.sample
  // The bench is the one that the moves lead to, and none of them was refused on the way.
  claim bench_after(@start, @moves) == some(@bench)
  // The model agrees, both now and as the titration began.
  claim @bench.tally() == @start.tally().played(@moves)
  claim every at, move in @moves {
    if move == :begin {
      prepared = @start.tally().played(@moves[..at])
      prepared.is_sound() and prepared.can_begin() and @bench.first_level == prepared.level()
    }
  }
  // The first level is that of the bench that the moves before `begin` lead to.
  claim @bench.has_begun() == @moves.has(:begin)
  claim every at, move in @moves {
    if move == :begin {
      bench_after(@start, @moves[..at]) is some(prepared) and @bench.first_level == prepared.level()
    }
  }

// What these moves make of a bench, or none if it refuses one of them.
pub spec fn bench_after(start: Bench, moves: [Move]) -> Bench? {
  move = moves.last() else return start
  moved(try bench_after(start, moves[..moves.size - 1]), move)
}

fn moved(bench: Bench, move: Move) -> Bench? {
  var next = copy bench
  next.apply(move) catch _ { return none }
  next
}

pub fn Titration.new(sample: Sample, moves: [Move] = []) -> Titration {
  Titration.starting_on(Bench(sample), moves)
}

// Any move that the bench refuses is left out, as it would have been at the time.
pub fn Titration.starting_on(start: Bench, moves: [Move] = []) -> Titration {
  proved require not start.has_aliquot
  claim never panics except [count_up]
  claim result.start == start
  claim result.bench.tally() == start.tally().played(moves)

  // So a titration that's saved as its moves comes back just as it was.
  claim if bench_after(start, moves) is some(bench) {
    result.moves == moves and result.bench == bench
  }

  var titration = Titration { start, moves: [], bench: start }
  for done, move in moves {
    invariant if bench_after(start, moves[..done]) is not none { titration.moves == moves[..done] }

    titration.try_move(move)
  }

  titration
}

// Makes the move, or else returns why it can't be made.
pub fn Titration.try_move(edit self, move: Move) -> ignorable Refusal? {
  claim never panics except [count_up]
  claim result == old @bench.refusal(move)
  claim if result is none { @moves == old @moves + [move] } else { identical(self, old self) }
  claim @start == old @start and @sample() == old @sample()
  claim @bench.tally() == (old @bench.tally()).moved(move)
  claim if move == :add_indicator
      or (old @bench.has_indicator() and (move == :begin or old @bench.has_begun())) {
    @bench.has_indicator()
  }

  @bench.apply(move) catch refusal { return refusal }
  @moves.push(move)
  none
}

pub fn Titration.sample(self) -> Sample { @bench.glass.sample }

// The moves before the flask went under the tap.
pub fn Titration.preparing_moves(self) -> [Move] {
  claim not result.has(:begin)

  @moves[..(@moves.find(:begin) else @moves.size)]
}

// The moves after the flask went under the tap.
pub fn Titration.titrating_moves(self) -> [Move] {
  claim if @bench.has_begun() { @moves == @preparing_moves() + [Move.begin] + result }

  @moves[min(@preparing_moves().size + 1, @moves.size)..]
}

// The model of the bench as the student had it just before they began.
pub spec fn Titration.prepared(self) -> Tally { @start.tally().played(@preparing_moves()) }

// The bench as the titration began, and then after each drop through the tap.
pub fn Titration.drop_by_drop(self) -> List<Bench> {
  claim never panics except [count_up]
  claim not result.is_empty()
  claim if @bench.has_begun() {
    result[0].level() == @bench.first_level and result[result.size - 1].tally() == @bench.tally()
  }

  var played = Titration.starting_on(@start, @preparing_moves() + [Move.begin])
  var benches = List<Bench>()
  spec moves_to_begin = @preparing_moves().size + 1
  for done, move in @titrating_moves() {
    invariant if @bench.has_begun() {
      played.bench.has_begun()
        and played.bench.tally() == @start.tally().played(@moves[..moves_to_begin + done])
        and (benches.first() else played.bench).level() == @bench.first_level
    }

    if move is :drip | :stream { benches.push(played.bench) }
    played.try_move(move)
  }

  benches.push(played.bench)
  benches
}

pub proof fn gains_no_indicator(start: Bench, moves: [Move]) {
  require not moves.has(:add_indicator)
  claim if bench_after(start, moves) is some(bench) {
    bench.glass.at(:flask).indicator <= start.glass.at(:flask).indicator
  }

  if moves.size > 0 { gains_no_indicator(start, moves[..moves.size - 1]) }
}
