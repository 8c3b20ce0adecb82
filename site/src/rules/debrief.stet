// Splits a student's error among their slips, and gives the marks.
import ./bench { scale_length }
import ./liquid { count_up }
import ./mean { concentration_from }
import ./replay
import ./report { Report }
import ./run { Run, bench_after }
import ./sample { Sample }
import ./slip { Slip }
import ./units { Milliliters, Molarity, volume_of }
import ./what_if { ending_without }

pub type OnScale = Int where 0 <= it <= scale_length

// What really happened at the bench, whatever was written down. The numbers are in drops.
pub data Findings {
  sample: Sample,
  first_level: OnScale,
  final_level: OnScale,
  // This has the titer of the replay without each slip in handling.
  replayed_titers: [OnScale; 7],
  // This is about the flask as it was handed in.
  has_indicator: Bool,
}

pub fn Findings.new(run: Run) -> Findings {
  require run.bench.has_begun()
  claim never panics except [count_up]
  claim terminates
  claim result.sample == run.sample() and result.has_indicator == run.bench.has_indicator()

  // The levels are where the student's own moves left the meniscus, before the titration and after.
  claim bench_after(run.start, run.preparation())?.level() == result.first_level
  claim bench_after(run.start, run.moves)?.level() == result.final_level
  claim every slip: Slip {
    if slip.is_handling() {
      result.replayed_titers[Int(slip)]
        == ending_without(run.prepared(), run.titration(), slip).titer()
    }
  }

  var replayed_titers: [OnScale; 7] = [0; 7]
  for slip in Slip.all {
    if slip.is_handling() {
      replayed_titers[Int(slip)] = replay.without(run, slip).bench.titer()
    }
  }

  first_level = run.bench.first_level else never
  Findings {
    sample: run.sample(),
    first_level,
    final_level: run.bench.level(),
    replayed_titers,
    has_indicator: run.bench.has_indicator(),
  }
}

pub data Debrief { findings: Findings, report: Report }

pub fn Debrief.truth(self) -> Molarity { @findings.sample.concentration() }

pub fn Debrief.error(self) -> Molarity {
  claim never panics

  @report.answer - @truth()
}

// The titer once this slip and all the later ones have been taken out.
pub fn Debrief.titer_without(self, slip: Slip) -> Milliliters {
  match slip {
    :arithmetic => @report.row(0).titer()
    :final_reading => volume_of(@findings.final_level) - @report.first
    :first_reading => volume_of(@findings.final_level - @findings.first_level)
    else => volume_of(@findings.replayed_titers[Int(slip)])
  }
}

// The titer once only the later slips have been taken out.
pub fn Debrief.titer_with(self, slip: Slip) -> Milliliters { @titer_without(slip.next() else slip) }

pub fn Debrief.titer_shift(self, slip: Slip) -> Milliliters {
  @titer_with(slip) - @titer_without(slip)
}

pub fn Debrief.result_without(self, slip: Slip) -> Molarity {
  concentration_from(@titer_without(slip), @findings.sample.acid())
}

pub fn Debrief.result_with(self, slip: Slip) -> Molarity {
  if slip.next() is some(next) { @result_without(next) } else { @report.answer }
}

pub fn Debrief.cost(self, slip: Slip) -> Molarity {
  claim never panics

  @result_with(slip) - @result_without(slip)
}

// The debrief opens on the costliest slip, or on a missing indicator if no slip cost anything.
pub fn Debrief.opening_slip(self) -> Slip {
  costliest = Slip.all.sorted_by(slip => -@cost(slip).units.abs())[0]
  if @cost(costliest) == 0.0 and not @findings.has_indicator { :end_point } else { costliest }
}

// Even a perfect run passes neutral by some part of its last drop. That's nobody's slip.
pub fn Debrief.last_drop(self) -> Molarity {
  claim never panics

  @result_without(:burette_rinse) - @truth()
}

// Each slip has one mark, which is kept if it moved the titer by no more than a drop. The end
// point's also needs indicator, since without it the right titer can only have been counted or
// guessed.
pub fn Debrief.earns_mark(self, slip: Slip) -> Bool {
  claim never panics

  if slip == :arithmetic { return @report.is_arithmetic_right(@findings.sample.acid()) }
  if slip == :end_point and not @findings.has_indicator { return false }
  @titer_shift(slip).abs() <= volume_of(1)
}

pub fn Debrief.marks(self) -> Int { Slip.all.count(slip => @earns_mark(slip)) }

pub fn Debrief.lost_marks(self) -> List<Slip> { Slip.all.filter(slip => not @earns_mark(slip)) }

// None of the error is left unexplained, and none of it is counted twice.
pub proof fn costs_add_up(debrief: Debrief) {
  claim Slip.all.sum(slip => debrief.cost(slip).units) + debrief.last_drop().units
    == debrief.report.answer.units - debrief.findings.sample.concentration().units

  // That's the error which the student is told, and it's measured from the truth that they're told.
  claim debrief.truth() == debrief.findings.sample.concentration()
  claim debrief.truth().units + debrief.error().units == debrief.report.answer.units
}

// The total is ten, less one for each slip that lost its mark, and those are the ones listed.
pub proof fn marks_add_up(debrief: Debrief, slip: Slip) {
  claim debrief.marks() == 10 - Slip.all.count(other => not debrief.earns_mark(other))
  claim debrief.lost_marks().has(slip) == not debrief.earns_mark(slip)
}

// A slip costs what its share of the titer works out to, and loses its mark if that's over a drop.
// The only other way to lose one is an end point with no indicator.
pub proof fn cost_and_mark_follow_the_shift(debrief: Debrief, slip: Slip) {
  spec shift = debrief.titer_shift(slip).units

  require slip != :arithmetic

  claim debrief.cost(slip).units * debrief.findings.sample.acid().protons * 2500 == shift * 10_000
  claim debrief.earns_mark(slip)
    == (-5 <= shift <= 5 and (slip != :end_point or debrief.findings.has_indicator))
  claim if slip.is_handling() { shift % 5 == 0 }
}

// A reading's mark depends only on how near it is to where the meniscus was.
pub proof fn readings_are_marked_by_the_meniscus(debrief: Debrief) {
  claim debrief.earns_mark(:first_reading)
    == ((debrief.report.first.units - debrief.findings.first_level * 5).abs() <= 5)
  claim debrief.earns_mark(:final_reading)
    == ((debrief.report.final.units - debrief.findings.final_level * 5).abs() <= 5)
}

// Arithmetic costs just what the answer adds to the result of the readings, so nothing if it's
// exact.
pub proof fn arithmetic_is_marked_by_the_readings(debrief: Debrief) {
  spec acid = debrief.findings.sample.acid()
  claim debrief.cost(:arithmetic).units
    == debrief.report.answer.units - debrief.report.own_result(acid).units
  claim debrief.earns_mark(:arithmetic) == debrief.report.is_arithmetic_right(acid)
}

// The quote is only for show, so a run that was saved without one has the same costs and marks.
pub proof fn the_quote_is_never_marked(debrief: Debrief, slip: Slip) {
  spec unquoted = Debrief { ..debrief, report: Report { ..debrief.report, quote: none } }
  claim unquoted.cost(slip) == debrief.cost(slip)
  claim unquoted.earns_mark(slip) == debrief.earns_mark(slip)
}

// Two students do the same at the bench, and each works correctly from their own readings, rounding
// or not. If just one reading differs, then so does just that reading's mark, and no cost but that
// reading's and the rounding's.
pub proof fn a_misreading_is_penalized_once(one: Debrief, other: Debrief, misread: Slip) {
  require one.findings == other.findings
  require (misread == :first_reading and one.report.final == other.report.final)
    or (misread == :final_reading and one.report.first == other.report.first)
  require one.report.is_rightly_worked(one.findings.sample.acid())
  require other.report.is_rightly_worked(other.findings.sample.acid())
  claim every slip: Slip {
    slip == misread or one.earns_mark(slip) == other.earns_mark(slip)
  }

  claim every slip: Slip {
    slip == misread or slip == :arithmetic or one.cost(slip) == other.cost(slip)
  }

  claim other.earns_mark(:arithmetic) and other.marks() >= one.marks() - 1
}
