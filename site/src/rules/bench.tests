import ./fixtures { drips, sample_102, streams }

fn after(moves: [Move]) -> Bench {
  var bench = Bench(sample_102)
  for move in moves { bench.apply(move) }
  bench
}

const hasty: List<Move> = [:fill, :pipette_acid, :begin]

test "rinse water dilutes the alkali, unless the last rinse was with alkali" {
  wet = after([:rinse(:burette, :solution), :rinse(:burette, :water), :fill])
  expect wet.level() == 40 and wet.glass.at(:burette).alkali == 984 * 5000
  expect after([:rinse(:burette, :solution), :fill]).glass.at(:burette).alkali == 1000 * 5000
}

test "a wet pipette delivers too little acid, and a flask rinsed with acid holds too much" {
  expect after([:pipette_acid]).glass.at(:flask).acid == 500 * 4595 * 500 / 505
  expect after([:rinse(:pipette, :solution), :pipette_acid]).glass.at(:flask).acid == 500 * 4595
  rinsed = after([:rinse(:pipette, :solution), :rinse(:flask, :solution), :pipette_acid])
  expect rinsed.glass.at(:flask).acid == 510 * 4595
}

test "of 100 streamed drops, 8 fill the bubble, 1 splashes, and the funnel puts 1 back" {
  bench = after(hasty + streams(100))
  expect bench.bubble() == 0 and bench.glass.drops(:wall) == 1
  expect bench.glass.drops(:flask) == 510 + 91
  expect bench.titer() == 99
}

test "slow drops never splash, and only wear the bubble away" {
  bench = after(hasty + drips(100))
  expect bench.bubble() == 4 and bench.glass.drops(:wall) == 0
}

test "washing down brings the splashes into the flask" {
  bench = after(hasty + streams(100) + [:wash_down])
  expect bench.glass.drops(:wall) == 0 and bench.glass.drops(:flask) == 510 + 92 + 40

  // The burette's 1,000 drops held 984 of alkali, and the funnel's drip adds under a nanomole to
  // each.
  expect bench.glass.at(:flask).alkali == 92 * 4920 and bench.glass.drops(:waste) == 0
}

test "the tap runs into the waste until the titration begins" {
  bench = after([Move.fill] + streams(20))
  expect bench.glass.drops(:waste) == 12 and bench.glass.drops(:flask) == 10
}

test "moves that make no sense are refused" {
  expect after([:drip]) fails Refusal.burette_empty
  expect after([:begin]) fails Refusal.burette_low
  expect after([:fill, :fill]) fails Refusal.burette_full
  expect after([:fill, :pipette_acid, :rinse(:flask, :water), :begin]) fails Refusal.no_acid
  expect after([:pipette_acid, :pipette_acid]) fails Refusal.has_acid
  expect after([:remove_funnel]) fails Refusal.no_funnel
  expect after(hasty + [:fill]) fails Refusal.under_way
  expect after(List.filled(5, Move.add_indicator)) fails Refusal.enough_indicator
  expect after(List.filled(61, Move.wash_down)) fails Refusal.flask_full
}

test "the tap stops at the 50 mL mark, so there's always a reading to take" {
  expect after(hasty + streams(965)).level() == 1000
  expect after(hasty + streams(966)) fails Refusal.burette_empty
}

test "pouring away sends the wall's splashes to the waste, and leaves the burette alone" {
  ended = after(hasty + streams(100))
  left = ended.poured_away()
  expect left.glass.drops(:waste) == 591 + 1 and left.glass.drops(:wall) == 0
  expect left.level() == 139 and left.has_funnel and left.glass.drops(:funnel) == 4
  expect left.refusal(:begin) == :no_acid and left.refusal(:fill) is none
}

test "the fullest flask can be poured away" {
  var bench = Bench(sample_102)
  washed_drops = List.filled(1000, [Move.stream, :wash_down]).flat_map(pair => pair)
  for move in List.filled(60, Move.wash_down) + hasty + washed_drops {
    if bench.refusal(move) is none { bench.apply(move) }
  }

  expect bench.glass.drops(:flask) > 4000 and bench.poured_away().glass.drops(:flask) == 10
}
