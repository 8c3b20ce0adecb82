// The proofs tell a slip by the state of the bench. These tell it by the moves that make it.
import ./debrief { Debrief }
import ./fixtures { careful_preparation, drips, finished_alone, one_row, sample_102, streams }

fn debrief_of(titration: Titration) -> Debrief {
  finished_alone(titration, one_row(0.00, 25.00, 0.1)).debrief()
}

// The drops that each slip in handling added, from the burette's rinse to the end point.
fn shifts(titration: Titration) -> List<Int> {
  debrief = debrief_of(titration)
  Slip.all[..7].map(slip => debrief.outcome(0).titer_shift(slip).units / 5)
}

fn until_pink(take titration: Titration, tap: Move) -> Titration {
  while titration.bench.shade() == :colorless {
    if titration.try_move(tap) is not none { panic("the burette ran out") }
  }

  titration
}

fn titration_with(slips: [Slip], sample: Sample) -> Titration {
  var moves: List<Move> = [
    :rinse(:burette, if slips.has(:burette_rinse) { :water } else { :solution }),
    :rinse(:pipette, if slips.has(:pipette_rinse) { :water } else { :solution }),
    :rinse(:flask, if slips.has(:flask_rinse) { :solution } else { :water }),
    :fill,
  ]

  if not slips.has(:funnel) { moves.push(:remove_funnel) }
  if not slips.has(:bubble) { moves += streams(8) }
  moves += [:pipette_acid, :add_indicator, :begin]
  pink = until_pink(Titration(sample, moves), if slips.has(:splashes) { :stream } else { :drip })
  if slips.has(:end_point) { Titration(sample, pink.moves + drips(3)) } else { pink }
}

test "any mix of slips in handling loses just their marks, and each errs its own way" {
  set_time_limit(120s)
  mix = each(0..128)
  slips = Slip.all[..7].filter(slip => (mix >> Int(slip)) % 2 == 1)
  debrief = debrief_of(titration_with(slips, Sample { number: 100 + mix * 7 }))
  for slip in Slip.all[..7] {
    way = if not slips.has(slip) { 0 } else if slip is :pipette_rinse | :funnel { -1 } else { 1 }
    expect debrief.cost(slip).units.clamp(-1, 1) == way
    expect debrief.earns_mark(slip) == not slips.has(slip)
  }
}

test "slips that are put right in time cost nothing" {
  muddle: List<Move> = [:fill, :rinse(:flask, :solution), :pipette_acid, :rinse(:flask, :water)]
  funnel_left_in = careful_preparation(sample_102, forgetting: :remove_funnel)
  titrating = drips(59) + [:remove_funnel] + streams(380) + [:wash_down]
  titration = until_pink(Titration(sample_102, muddle + funnel_left_in + titrating), :drip)
  expect shifts(titration) == [0, 0, 0, 0, 0, 0, 0]
}

test "slips that are half put right cost what's left of them" {
  // Three drops of the bubble are left, the funnel drips twice, and only the 400th drop's splash
  // comes after the wash.
  rinses: List<Move> = [:rinse(:burette, :solution), :rinse(:pipette, :solution)]
  preparing = rinses + [:fill] + streams(5) + [:pipette_acid, :add_indicator, :begin]
  titrating = streams(120) + [:remove_funnel] + streams(200) + [:wash_down] + streams(80)
  titration = until_pink(Titration(sample_102, preparing + titrating), :drip)
  expect shifts(titration) == [0, 0, 0, 3, -2, 1, 0]
}

test "a second measure from a wet pipette is nearly right, since the first has rinsed it" {
  unrinsed = careful_preparation(sample_102, forgetting: :rinse(:pipette, :solution))
  first_measure: List<Move> = [:pipette_acid, :rinse(:flask, :water)]
  expect shifts(until_pink(Titration(sample_102, unrinsed), :drip)) == [0, -5, 0, 0, 0, 0, 0]
  expect shifts(until_pink(Titration(sample_102, first_measure + unrinsed), :drip))
    == [0, 0, 0, 0, 0, 0, 0]
}

test "with no indicator, the whole overshoot is put down to the end point" {
  blind = careful_preparation(sample_102, forgetting: :add_indicator)
  expect shifts(Titration(sample_102, blind + drips(2000))) == [0, 0, 0, 0, 0, 0, 1000 - 48 - 460]
}
