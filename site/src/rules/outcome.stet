// How far each slip moved one titration's titer.
import ./bench { scale_length }
import ./liquid { count_up }
import ./replay
import ./report { Row }
import ./slip { Slip }
import ./titration { Titration, bench_after }
import ./units { Milliliters, volume_of }
import ./what_if { ending_without }

pub type OnScale = Int where 0 <= it <= scale_length

// What really happened at the bench, whatever was written down. The numbers are in drops.
pub data Findings {
  first_level: OnScale,
  final_level: OnScale,
  // This has the titer of the replay without each slip in handling.
  replayed_titers: [OnScale; 7],
  // This is about the flask as it was handed in.
  has_indicator: Bool,
}

pub spec fn Findings.are_of(self, titration: Titration) -> Bool {
  titration.bench.first_level == @first_level
    and titration.bench.level() == @final_level
    and titration.bench.has_indicator() == @has_indicator
    and every slip: Slip {
      if slip.is_handling() {
        @replayed_titers[Int(slip)]
          == ending_without(titration.prepared(), titration.titrating_moves(), slip).titer()
      }
    }
}

pub fn Findings.new(titration: Titration) -> Findings {
  require titration.bench.has_begun()
  claim never panics except [count_up]
  claim terminates
  claim result.are_of(titration)

  // The levels are where the student's own moves left the meniscus, before the titration and after.
  claim bench_after(titration.start, titration.preparing_moves())?.level() == result.first_level
  claim bench_after(titration.start, titration.moves)?.level() == result.final_level

  var replayed_titers: [OnScale; 7] = [0; 7]
  for slip in Slip.all {
    if slip.is_handling() {
      replayed_titers[Int(slip)] = replay.without(titration, slip).bench.titer()
    }
  }

  first_level = titration.bench.first_level else never
  Findings {
    first_level,
    final_level: titration.bench.level(),
    replayed_titers,
    has_indicator: titration.bench.has_indicator(),
  }
}

// How one titration came out, both at the bench and as it was written down.
pub data Outcome { findings: Findings, row: Row }

// The titer once this slip and all the later ones have been taken out.
pub fn Outcome.titer_without(self, slip: Slip) -> Milliliters {
  match slip {
    :arithmetic => @row.titer()
    :final_reading => volume_of(@findings.final_level) - @row.first
    :first_reading => volume_of(@findings.final_level - @findings.first_level)
    else => volume_of(@findings.replayed_titers[Int(slip)])
  }
}

// The titer once only the later slips have been taken out.
pub fn Outcome.titer_with(self, slip: Slip) -> Milliliters { @titer_without(slip.next() else slip) }

pub fn Outcome.titer_shift(self, slip: Slip) -> Milliliters {
  @titer_with(slip) - @titer_without(slip)
}

// A slip keeps its mark if it moved the titer by no more than a drop. The end point's also needs
// indicator, since without it the right titer can only have been counted or guessed.
pub fn Outcome.earns_mark(self, slip: Slip) -> Bool {
  claim never panics
  claim result
    == (-5 <= @titer_shift(slip).units <= 5 and (slip != :end_point or @findings.has_indicator))

  if slip == :end_point and not @findings.has_indicator { return false }
  @titer_shift(slip).abs() <= volume_of(1)
}

pub proof fn handling_moves_whole_drops(outcome: Outcome, slip: Slip) {
  claim if slip.is_handling() { outcome.titer_shift(slip).units % 5 == 0 }
}

// A reading's mark depends only on how near it is to where the meniscus was.
pub proof fn readings_are_marked_by_the_meniscus(outcome: Outcome) {
  claim outcome.earns_mark(:first_reading)
    == ((outcome.row.first.units - outcome.findings.first_level * 5).abs() <= 5)
  claim outcome.earns_mark(:final_reading)
    == ((outcome.row.final.units - outcome.findings.final_level * 5).abs() <= 5)
}
