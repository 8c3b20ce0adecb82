import ./fixtures {
  Bursts, careful_titration, drips, finished_alone, one_row, sample_102, wild_titration,
}
import ./move { Move }
import ./outcome { Findings }
import ./sample { Sample }
import ./titration { Titration }

table obey(advice: Advice) -> Move {
  :rinse_burette              => :rinse(:burette, :solution)
  :fill                       => :fill
  :remove_funnel              => :remove_funnel
  :clear_bubble or :stream    => :stream
  :rinse_film or :rinse_flask => :rinse(:flask, :water)
  :rinse_pipette              => :rinse(:pipette, :solution)
  :pipette_acid               => :pipette_acid
  :add_indicator              => :add_indicator
  :read                       => :begin
  :wash_down                  => :wash_down
  else                        => :drip
}

// Muddles the preparation, and then does just what the demonstrator says until they say to stop.
fn advised_on(start: Bench, muddle: [Move]) -> Titration {
  var titration = Titration.starting_on(start, muddle.filter(move => move != :begin))
  while advise(titration.bench) != :stop {
    refusal = titration.try_move(obey(advise(titration.bench)))
    expect refusal is none
  }

  titration
}

fn has_no_slip(titration: Titration) -> Bool {
  Findings(titration).replayed_titers.all(titer => titer == titration.bench.titer())
}

test "from any muddle on a fresh bench, the advice leads to a titration with no slips" (
  sample: Sample,
  muddle: List<Move>,
) {
  set_time_limit(120s)
  expect has_no_slip(advised_on(Bench(sample), muddle))
}

test "from any muddle on a used bench, the advice leads to a titration with no slips" (
  sample: Sample,
  before: Bursts,
  after: Bursts,
  muddle: List<Move>,
) {
  set_time_limit(120s)
  expect has_no_slip(advised_on(wild_titration(sample, before, after).bench.poured_away(), muddle))
}

test "three drops over is past the end point, though a well washed flask is still faint" {
  titration = careful_titration(sample_102, List.filled(25, Move.wash_down) + drips(463))
  expect titration.bench.shade() == :faint
  expect advise(titration.bench) == :overshot
}

test "the first pink is always called the end point, and no drop that would lose its mark is" (
  sample: Sample,
  before: List<(Move, u8)>,
  after: List<(Move, u8)>,
  washes: u8,
) {
  set_time_limit(120s)
  var titration = wild_titration(sample, before, after)
  titration.try_move(:add_indicator)
  for _ in 0..washes { titration.try_move(:wash_down) }
  while titration.bench.shade() == :colorless {
    titration.try_move(:drip)
    expect (advise(titration.bench) == :stop) == (titration.bench.shade() != :colorless)
  }

  while advise(titration.bench) == :stop {
    report = one_row(0.00, 25.00, 0.1)
    expect finished_alone(titration, report).debrief().earns_mark(:end_point)
    titration.try_move(:drip)
  }

  expect advise(titration.bench) == :overshot
}
