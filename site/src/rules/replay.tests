import ./fixtures {
  careful_titration, drips, sample_102, sample_345, sloppy_titration, streams, wild_titration,
}
import ./sample { Sample }

// The titer in drops as each slip is taken out, from the end point back to the burette's rinse.
fn titers(titration: Titration) -> List<Int> {
  Slip.all
    .filter(slip => slip.is_handling())
    .reversed()
    .map(slip => without(titration, slip).bench.titer())
}

test "a careful titration is the same in every replay" {
  expect titers(careful_titration(sample_102, drips(460))) == [460, 460, 460, 460, 460, 460, 460]
}

test "a lone slip changes the titer just when it's taken out" {
  // 459.5 / 0.984 is 466.97, and 459.5 * 500 / 505 is 454.95.
  (forgotten, expected) = each(
    (Move.rinse(:burette, :solution), [467, 467, 467, 467, 467, 467, 460]),
    (Move.rinse(:pipette, :solution), [455, 455, 455, 455, 455, 460, 460]),
    (Move.stream, [468, 468, 468, 460, 460, 460, 460]),
    (Move.remove_funnel, [455, 455, 460, 460, 460, 460, 460]),
    (Move.add_indicator, [460, 460, 460, 460, 460, 460, 460]),
  )
  expect titers(careful_titration(sample_102, drips(460), forgetting: forgotten)) == expected
}

test "a titration with every slip in handling has the replays that were worked out by hand" {
  // The flask needs (454.95 + 9.19) / 0.984 = 471.7 drops. Add 8 for the bubble and 6 splashes, and
  // take off the funnel's 5.
  expect sloppy_titration().bench.titer() == 495
  expect titers(sloppy_titration()) == [481, 475, 480, 472, 463, 467, 460]
}

test "splashes cost nothing if they're washed down before the end point" {
  early = careful_titration(sample_102, streams(440) + [:wash_down] + drips(20))
  expect titers(early)[..2] == [460, 460]
  late = careful_titration(sample_102, streams(440) + drips(25) + [:wash_down])
  expect titers(late)[..2] == [465, 460]
}

test "a titration that stopped short is carried on to the end point" {
  expect titers(careful_titration(sample_102, []))[0] == 460
}

test "the bubble can be cleared from a burette that only just had enough to begin" {
  titration =
    Titration(sample_102, [Move.fill, :remove_funnel] + drips(166) + [:pipette_acid, :begin])
  expect titration.bench.bubble() == 2 and titration.bench.level() == 206
  expect without(titration, :burette_rinse).bench.titer() == 460
}

test "without its slips, any titration stops on the first drop past neutral" (
  sample: Sample,
  before: List<(Move, u8)>,
  after: List<(Move, u8)>,
) {
  set_time_limit(120s)
  perfect = without(wild_titration(sample, before, after), :burette_rinse)

  // A drop of the alkali neutralizes 0.0002 mol/L of hydrogen ions in 25 mL.
  expect perfect.bench.titer() == sample.concentration().units * sample.acid().protons / 20 + 1
}

test "a titration's moves lead to the same bench again" (
  sample: Sample,
  before: List<(Move, u8)>,
  after: List<(Move, u8)>,
) {
  set_time_limit(120s)
  titration = wild_titration(sample, before, after)
  expect Titration(sample, titration.moves) == titration
  expect titration.preparing_moves() + [Move.begin] + titration.titrating_moves() == titration.moves
  expect 0 <= titration.bench.level() <= 1000
}

test "a leftover film counts like any other liquid, and is put down to the flask's rinse" {
  overshot = careful_titration(sample_345, drips(900)).bench
  left = overshot.poured_away()
  expect left.glass.drops(:waste) - overshot.glass.drops(:waste) == 1402
  expect left.glass.drops(:flask) == 10 and left.shade() == :colorless
  expect left.glass.at(:flask).indicator == 12 and left.glass.at(:flask).spare_alkali() > 0
  expect left.level() == 940 and left.refusal(:begin) == :burette_low

  var titration =
    Titration.starting_on(left, [Move.fill, :remove_funnel, :pipette_acid, :begin] + drips(471))
  titration.try_move(:add_indicator)
  expect titration.bench.shade() == :colorless
  titration.try_move(:drip)
  expect titration.bench.shade() != :colorless
  expect titers(titration) == [472, 472, 472, 472, 476, 476, 476]
}

test "a repeat is replayed from the level, the water, the air and the funnel that it was left" {
  left = Titration(sample_102, [Move.fill, :pipette_acid, :begin] + drips(120)).bench.poured_away()
  rinses: List<Move> = [:rinse(:flask, :water), :rinse(:pipette, :solution)]
  titration = Titration.starting_on(left, rinses + [:pipette_acid, :begin])

  // Four drops of the bubble are left, and three on the funnel.
  expect titers(titration) == [468, 468, 471, 467, 467, 467, 460]
  expect without(titration, :burette_rinse).bench.first_level == 40 + 118 + 4
}
