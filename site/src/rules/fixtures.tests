// Titrations and runs for the tests to share.
import ./bench { Bench }
import ./finished_run { FinishedRun }
import ./move { Move }
import ./report { Answer, Reading, Report, Row }
import ./run { Run }
import ./sample { Sample }
import ./titration { Titration }
import ./units { Milliliters, volume_of }

// This is 0.0919 mol/L hydrochloric acid. Its 500 drops neutralize 459.5 drops of alkali, so the
// 460th turns it pink. Its burette is filled to 2.00 mL.
pub const sample_102 = Sample { number: 102 }

// This is 0.0950 mol/L hydrochloric acid, which the 476th drop takes past neutral.
pub const sample_345 = Sample { number: 345 }

pub fn streams(drops: Size) -> List<Move> { List.filled(drops, Move.stream) }

pub fn drips(drops: Size) -> List<Move> { List.filled(drops, Move.drip) }

// Prepares fresh glassware, with no slip but the move that's forgotten. The stream that clears the
// bubble leaves sample 102's meniscus at 2.40 mL, and sample 345's at 2.00 mL.
pub fn careful_preparation(sample: Sample, forgetting: Move? = none) -> List<Move> {
  rinses: List<Move> = [:rinse(:burette, :solution), :rinse(:pipette, :solution)]
  burette = [Move.fill, :remove_funnel] + streams(if sample == sample_345 { 19 } else { 8 })
  (rinses + burette + [:pipette_acid, :add_indicator, :begin]).filter(move => move != forgetting)
}

pub fn careful_titration(sample: Sample, titrating: [Move], forgetting: Move? = none) -> Titration {
  Titration(sample, careful_preparation(sample, forgetting: forgetting) + titrating)
}

// This makes every slip in handling, and goes from 2.00 mL to 26.75 mL.
pub fn sloppy_titration() -> Titration {
  preparation: List<Move> = [:rinse(:flask, :solution), :fill, :pipette_acid, :add_indicator]
  Titration(sample_102, preparation + [:begin] + streams(500))
}

// Hands in a run of one titration.
pub fn finished_alone(titration: Titration, report: Report) -> FinishedRun {
  FinishedRun { run: run_of(titration.sample(), [titration.moves]), report }
}

pub fn run_of(sample: Sample, titrations: [List<Move>]) -> Run {
  var run = Run(sample)
  for at, moves in titrations {
    if at > 0 { run.repeat() }
    for move in moves { run.try_move(move) }
  }

  run
}

// With sample 345, this begins from 1.05 mL.
pub const careful_repeat: List<Move> = [
  :rinse(:flask, :water), :fill, :remove_funnel, :pipette_acid, :add_indicator, :begin,
]

// Titrates sample 345 with each number of drops, and prepares with care each time.
pub fn careful_run(drops: [Size]) -> Run {
  first = careful_preparation(sample_345) + drips(drops[0])
  run_of(sample_345, [first] + drops[1..].map(count => careful_repeat + drips(count)))
}

// The second titration has no rinse and no indicator, after a first that went far past the end.
pub fn unrinsed_run() -> Run {
  run_of(sample_345, [
    careful_preparation(sample_345) + drips(900),
    [Move.fill, :remove_funnel, :pipette_acid, :begin] + drips(472),
  ])
}

// The report of a run that had one titration.
pub fn one_row(first: Reading, final: Reading, answer: Answer) -> Report {
  Report { rows: [Row { first, final, is_chosen: true }], answer }
}

// Each titer is read from 1.00 mL. Those that are left out come first.
pub fn report_of(chosen: [Milliliters], answer: Answer, left_out: [Milliliters] = []) -> Report {
  rows = left_out.map(titer => Row { first: 1.00, final: titer + 1.00, is_chosen: false })
    + chosen.map(titer => Row { first: 1.00, final: titer + 1.00, is_chosen: true })
  Report { rows, answer }
}

// Every reading is right. The titrations are numbered from 1, as on the page.
pub fn true_rows(run: Run, chosen: [Int]) -> List<Row> {
  List.filled_by(run.titrations.size, at => {
    bench = run.titrations[at].bench
    final = volume_of(bench.level())
    Row { first: final - volume_of(bench.titer()), final, is_chosen: chosen.has(at + 1) }
  })
}

pub fn rightly_read(run: Run, chosen: [Int], answer: Answer) -> FinishedRun {
  FinishedRun { run, report: Report { rows: true_rows(run, chosen), answer } }
}

// Any moves at all, each repeated, with just enough added to get the titration under way.
pub fn wild_titration(sample: Sample, before: [(Move, u8)], after: [(Move, u8)]) -> Titration {
  wild_titration_on(Bench(sample), before, after)
}

pub type Bursts = List<(Move, u8)> where it.size <= 12

// The plans are used in turn, until there are this many titrations.
pub fn wild_run(sample: Sample, plans: [(Bursts, Bursts); 3], count: Int) -> Run {
  var run = Run(sample)
  for at in 0..count {
    if at > 0 { run.repeat() }
    (before, after) = plans[at % 3]
    wild = wild_titration_on(run.current().start, before, after)
    for move in wild.moves { run.try_move(move) }
  }

  run
}

fn wild_titration_on(start: Bench, before: [(Move, u8)], after: [(Move, u8)]) -> Titration {
  var titration = Titration.starting_on(start, repeated(before))
  if not titration.bench.is_filled() { titration.try_move(:fill) }
  for move in [Move.pipette_acid, :begin] + repeated(after) { titration.try_move(move) }
  titration
}

fn repeated(bursts: [(Move, u8)]) -> List<Move> {
  bursts.flat_map(
    ((move, times)) => List.filled(if move is :drip | :stream { Int(times) } else { 1 }, move)
  )
}
