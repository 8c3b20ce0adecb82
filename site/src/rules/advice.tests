import ./move { Move }
import ./outcome { Findings }
import ./report { Report }
import ./run { Run }
import ./runs { Bursts, attempt_of, careful_run, drips, sample_102, wild_run }
import ./sample { Sample }

table obey(advice: Advice) -> Move {
  :rinse_burette              => :rinse(:burette, :solution)
  :fill                       => :fill
  :remove_funnel              => :remove_funnel
  :clear_bubble or :stream    => :stream
  :rinse_film or :rinse_flask => :rinse(:flask, :water)
  :rinse_pipette              => :rinse(:pipette, :solution)
  :pipette_acid               => :pipette_acid
  :add_indicator              => :add_indicator
  :read                       => :begin
  :wash_down                  => :wash_down
  else                        => :drip
}

// Muddles the preparation, and then does just what the demonstrator says until they say to stop.
fn advised_on(start: Bench, muddle: [Move]) -> Run {
  var run = Run.starting_on(start, muddle.filter(move => move != :begin))
  while advise(run.bench) != :stop {
    refusal = run.attempt(obey(advise(run.bench)))
    expect refusal is none
  }

  run
}

fn has_no_slip(run: Run) -> Bool {
  Findings(run).replayed_titers.all(titer => titer == run.bench.titer())
}

test "from any muddle on a fresh bench, the advice leads to a titration with no slips" (
  sample: Sample,
  muddle: List<Move>,
) {
  set_time_limit(120s)
  expect has_no_slip(advised_on(Bench(sample), muddle))
}

test "from any muddle on a used bench, the advice leads to a titration with no slips" (
  sample: Sample,
  before: Bursts,
  after: Bursts,
  muddle: List<Move>,
) {
  set_time_limit(120s)
  expect has_no_slip(advised_on(wild_run(sample, before, after).bench.poured_away(), muddle))
}

test "three drops over is past the end point, though a well washed flask is still faint" {
  run = careful_run(sample_102, List.filled(25, Move.wash_down) + drips(463))
  expect run.bench.shade() == :faint
  expect advise(run.bench) == :overshot
}

test "in any run, the first pink is called the end point, and no drop that would lose its mark is" (
  sample: Sample,
  before: List<(Move, u8)>,
  after: List<(Move, u8)>,
  washes: u8,
) {
  set_time_limit(120s)
  var run = wild_run(sample, before, after)
  run.attempt(:add_indicator)
  for _ in 0..washes { run.attempt(:wash_down) }
  while run.bench.shade() == :colorless {
    run.attempt(:drip)
    expect (advise(run.bench) == :stop) == (run.bench.shade() != :colorless)
  }

  while advise(run.bench) == :stop {
    report = Report { first: 0.00, final: 25.00, answer: 0.1 }
    expect attempt_of(run, report).debrief().earns_mark(:end_point)
    run.attempt(:drip)
  }

  expect advise(run.bench) == :overshot
}
