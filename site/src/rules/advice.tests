import ./debrief { Findings }
import ./move { Move }
import ./run { Run }
import ./runs { careful_preparation, drips, sample_102 }
import ./sample { Sample }

table obey(advice: Advice) -> Move {
  :rinse_burette           => :rinse(:burette, :solution)
  :fill                    => :fill
  :remove_funnel           => :remove_funnel
  :clear_bubble or :stream => :stream
  :rinse_flask             => :rinse(:flask, :water)
  :rinse_pipette           => :rinse(:pipette, :solution)
  :pipette_acid            => :pipette_acid
  :add_indicator           => :add_indicator
  :read                    => :begin
  :wash_down               => :wash_down
  else                     => :drip
}

test "from any muddle in preparing, the advice leads to a run with no slips" (
  sample: Sample,
  muddle: List<Move>,
) {
  set_time_limit(120s)
  var run = Run(sample, muddle.filter(move => move != :begin))
  while advise(run.bench) != :stop {
    refusal = run.attempt(obey(advise(run.bench)))
    expect refusal is none
  }

  expect Findings(run).replayed_titers.all(titer => titer == run.bench.titer())
}

test "three drops over is past the end point, though a well washed flask is still faint" {
  run = Run(sample_102, careful_preparation() + List.filled(25, Move.wash_down) + drips(463))
  expect run.bench.shade() == :faint
  expect advise(run.bench) == :overshot
}
