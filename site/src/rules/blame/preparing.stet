// Lemmas about the slips that are made in preparing.
//
// A drop's share of alkali is rounded down. So with no funnel, the burette gives some "lean" drops
// first, and all the rest have one nanomole more, which is called its strength here. That says
// exactly how many drops reach the flask before it's past neutral.
part of blame

spec fn strength_of(tally: Tally) -> Int { tally.burette_alkali.ceil_div(max(tally.burette, 1)) }

spec fn lean_drops(tally: Tally, strength: Int) -> Int {
  strength * tally.burette - tally.burette_alkali
}

spec fn has_strength(tally: Tally, strength: Int) -> Bool {
  4900 <= strength <= 5000 and 0 <= lean_drops(tally, strength) <= tally.burette
}

proof fn has_its_strength(tally: Tally) {
  require tally.is_sound() and tally.burette >= 40
  claim has_strength(tally, strength_of(tally))
  claim (5000 * tally.burette - tally.burette_alkali) / tally.burette == 5000 - strength_of(tally)
}

proof fn lean_drops_come_first(tally: Tally, strength: Int) {
  spec lean = lean_drops(tally, strength)

  require tally.burette > 0 and strength > 0 and lean <= tally.burette

  claim if lean > 0 { tally.next_drop() == strength - 1 } else { tally.next_drop() >= strength }
  claim if lean == 0 { tally.next_drop() == strength }
}

// The next bench of a replay that keeps its walls clean.
spec fn stepped(tally: Tally, moves: [Move]) -> Tally {
  tally.moved(moves.first() else :drip).washed()
}

proof fn steps_cleanly(tally: Tally, moves: [Move]) {
  spec next = stepped(tally, moves)

  require is_under_way(tally) and tally.splashes == 0 and not tally.is_past_neutral()

  claim titrated(tally, moves, true) == titrated(next, rest(moves), true)
  claim is_under_way(next) and tally.level() < 1000
  claim moves.size > 0 or next.above_tap() < tally.above_tap()

  takes_a_step(tally, moves.first() else :drip)
}

proof fn counts_to_the_end_point(tally: Tally, moves: [Move], strength: Int) {
  spec (lean, needed) = (lean_drops(tally, strength), tally.flask_acid - tally.flask_alkali)
  spec drops = titrated(tally, moves, true).titer() - tally.titer() - tally.bubble

  require is_under_way(tally) and tally.splashes == 0 and tally.funnel == 0
  require has_strength(tally, strength) and not tally.is_past_neutral()
  decreases (moves.size, tally.above_tap())

  claim drops >= 1
  claim needed < strength * drops - min(drops, max(lean - tally.bubble, 0))
  claim needed >= strength * (drops - 1) - min(drops - 1, lean)

  next = stepped(tally, moves)
  steps_cleanly(tally, moves)
  lean_drops_come_first(tally, strength)
  if not next.is_past_neutral() { counts_to_the_end_point(next, rest(moves), strength) }
}

proof fn fills_the_tip(tally: Tally, drops: Int, strength: Int) {
  spec burette = tally.burette - drops

  require tally.is_sound() and tally.can_begin() and tally.funnel == 0
  require 0 <= drops <= tally.bubble and has_strength(tally, strength)
  decreases drops

  claim streamed(tally, drops).is_sound()
  claim streamed(tally, drops) == Tally {
    ..tally,
    burette,
    burette_alkali: strength * burette - max(lean_drops(tally, strength) - drops, 0),
    bubble: tally.bubble - drops,
    released: tally.released + drops,
  }

  if drops == 0 { return }
  fills_the_tip(tally, drops - 1, strength)
  stays_sound(streamed(tally, drops - 1), :stream)
  lean_drops_come_first(streamed(tally, drops - 1), strength)
}

// Whether it takes just this many drops to get past so much acid.
spec fn takes(drops: Int, acid: Int, strength: Int, lean: Int) -> Bool {
  drops >= 1
    and strength * (drops - 1) - min(drops - 1, lean) <= acid < strength * drops - min(drops, lean)
}

proof fn titer_with_a_full_tip(prepared: Tally, moves: [Move], slip: Slip, strength: Int) {
  spec rinsed = rinsed_right(prepared, Slip.all[Int(slip)..])
  spec lean = max(lean_drops(rinsed, strength) - prepared.bubble, 0)

  require prepared.is_sound() and prepared.can_begin()
  require slip is :burette_rinse | :pipette_rinse | :flask_rinse | :bubble
  require has_strength(rinsed, strength)

  claim takes(
    ending_without(prepared, moves, slip).titer(),
    rinsed.flask_acid - rinsed.flask_alkali,
    strength,
    lean,
  )

  removed = Slip.all[Int(slip)..]
  prove removed.has(:bubble) and removed.has(:funnel) and removed.has(:splashes)
  fills_the_tip(Tally { ..rinsed, funnel: 0 }, prepared.bubble, strength)
  counts_to_the_end_point(put_right(prepared, removed).moved(:begin), moves, strength)
}

spec fn shift(prepared: Tally, moves: [Move], slip: Slip, next: Slip) -> Int {
  ending_without(prepared, moves, next).titer() - ending_without(prepared, moves, slip).titer()
}

proof fn more_acid_takes_more(
  drops: Int,
  more_drops: Int,
  acid: Int,
  more_acid: Int,
  strength: Int,
  lean: Int,
) {
  require 4900 <= strength <= 5000 and lean >= 0 and more_acid >= 0
  require takes(drops, acid, strength, lean)
    and takes(drops + more_drops, acid + more_acid, strength, lean)
  claim more_acid / 5000 <= more_drops <= more_acid.ceil_div(4899)
}

proof fn shifts_of_acid_rinses(prepared: Tally, moves: [Move]) {
  spec (missing, extra) = (
    prepared.full_measure() - prepared.measured_acid(),
    prepared.unmeasured_acid - prepared.flask_alkali,
  )
  spec shorter = -shift(prepared, moves, :pipette_rinse, :flask_rinse)
  spec longer = shift(prepared, moves, :flask_rinse, :bubble)

  require prepared.is_sound() and prepared.can_begin()

  claim missing / 5000 <= shorter <= missing.ceil_div(4899)
  claim if extra >= 0 {
    extra / 5000 <= longer <= extra.ceil_div(4899)
  } else {
    -extra / 5000 <= -longer <= (-extra).ceil_div(4899)
  }

  strength = strength_of(prepared)
  lean = max(lean_drops(prepared, strength) - prepared.bubble, 0)
  drops = ending_without(prepared, moves, :flask_rinse).titer()
  has_its_strength(prepared)
  titer_with_a_full_tip(prepared, moves, :pipette_rinse, strength)
  titer_with_a_full_tip(prepared, moves, :flask_rinse, strength)
  titer_with_a_full_tip(prepared, moves, :bubble, strength)
  more_acid_takes_more(drops, shorter, prepared.measured_acid(), missing, strength, lean)
  if extra >= 0 {
    more_acid_takes_more(drops, longer, prepared.measured_acid(), extra, strength, lean)
  } else {
    more_acid_takes_more(
      drops + longer,
      -longer,
      prepared.measured_acid() + extra,
      -extra,
      strength,
      lean,
    )
  }
}

proof fn a_fresh_film_is_water_or_acid(sample: Sample, moves: [Move]) {
  spec tally = fresh_tally(sample).played(moves)
  claim tally.has_begun or (tally.flask_alkali == 0 and tally.splashed_alkali == 0)
  claim tally.unmeasured_acid == 0 or tally.unmeasured_acid == 10 * tally.acid_per_drop

  if moves.size > 0 {
    a_fresh_film_is_water_or_acid(sample, moves[..moves.size - 1])
  }
}

proof fn weaker_alkali_takes_more(
  drops: Int,
  more_drops: Int,
  acid: Int,
  strength: Int,
  lean: Int,
) {
  require 4900 <= strength <= 5000 and lean >= 0 and acid >= 1_750_000
  require takes(drops, acid, 5000, 0) and takes(drops + more_drops, acid, strength, lean)
  claim more_drops >= (5000 - strength) / 15
  claim if strength == 5000 and lean == 0 { more_drops == 0 }
}

proof fn shift_of_burette_rinse(prepared: Tally, moves: [Move]) {
  spec missing = 5000 * prepared.burette - prepared.burette_alkali
  spec longer = shift(prepared, moves, :burette_rinse, :pipette_rinse)

  require prepared.is_sound() and prepared.can_begin()

  claim longer >= missing / prepared.burette / 15 >= 0
  claim if missing == 0 { longer == 0 }

  strength = strength_of(prepared)
  lean = max(lean_drops(prepared, strength) - prepared.bubble, 0)
  drops = ending_without(prepared, moves, :burette_rinse).titer()
  has_its_strength(prepared)
  titer_with_a_full_tip(prepared, moves, :burette_rinse, 5000)
  titer_with_a_full_tip(prepared, moves, :pipette_rinse, strength)
  weaker_alkali_takes_more(drops, longer, prepared.full_measure(), strength, lean)
}

proof fn shift_of_bubble(prepared: Tally, moves: [Move]) {
  spec longer = shift(prepared, moves, :bubble, :funnel)

  require prepared.is_sound() and prepared.can_begin()

  claim if prepared.bubble > 0 {
    prepared.bubble <= longer <= prepared.bubble + 1
  } else {
    longer == 0
  }

  dry = Tally { ..prepared, funnel: 0 }
  prove ending_without(prepared, moves, :funnel) == titrated(dry.moved(:begin), moves, true)
  titer_with_a_full_tip(prepared, moves, :bubble, strength_of(prepared))
  stays_sound(dry, :begin)
  counts_to_the_end_point(dry.moved(:begin), moves, strength_of(prepared))
}
