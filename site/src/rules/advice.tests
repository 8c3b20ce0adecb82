import ./debrief { Findings }
import ./move { Move }
import ./run { Run }
import ./sample { Sample }

table obey(advice: Advice) -> Move {
  :rinse_burette           => :rinse(:burette, :solution)
  :fill                    => :fill
  :remove_funnel           => :remove_funnel
  :clear_bubble or :stream => :stream
  :rinse_flask             => :rinse(:flask, :water)
  :rinse_pipette           => :rinse(:pipette, :solution)
  :pipette_acid            => :pipette_acid
  :add_indicator           => :add_indicator
  :read                    => :begin
  :wash_down               => :wash_down
  else                     => :drip
}

test "from any muddle in preparing, the advice leads to a run with no slips" (
  sample: Sample,
  muddle: List<Move>,
) {
  set_time_limit(120s)
  var run = Run(sample, muddle.filter(move => move != :begin))
  while advise(run.bench) != :stop {
    refusal = run.attempt(obey(advise(run.bench)))
    expect refusal is none
  }

  expect Findings(run).replayed_titers.all(titer => titer == run.bench.titer())
}
