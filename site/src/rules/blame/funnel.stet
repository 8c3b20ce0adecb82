// Lemmas that play a bench with a wet funnel beside one with a dry funnel, a move at a time.
part of blame

proof fn counts_a_drip(tally: Tally, moves: [Move]) {
  spec (move, next) = (moves.first() else :drip, stepped(tally, moves))

  require is_under_way(tally) and tally.level() < 1000

  claim drops_from_funnel(next, rest(moves)) >= 0
  claim drops_from_funnel(tally, moves)
    == drops_from_funnel(next, rest(moves))
      + if is_tap(move) { tally.funnel - next.funnel } else { 0 }

  if moves.find(:remove_funnel) is some(at) and at > 0 {
    prove moves[1..].find(:remove_funnel) == at - 1
    prove moves[..at] == [move] + moves[1..][..at - 1]
  }
}

// The wet one's drops are never leaner, so its flask is never behind.
spec fn is_ahead(wet: Tally, dry: Tally, strength: Int) -> Bool {
  dry == Tally {
    ..wet,
    funnel: 0,
    burette: dry.burette,
    burette_alkali: dry.burette_alkali,
    flask_alkali: dry.flask_alkali,
  }
    and wet.burette >= dry.burette
    and wet.flask_alkali >= dry.flask_alkali
    and has_strength(dry, strength)
    and lean_drops(wet, strength) <= lean_drops(dry, strength)
}

proof fn stays_ahead(wet: Tally, dry: Tally, move: Move, strength: Int) {
  require is_under_way(wet) and is_under_way(dry) and wet.splashes == 0 and dry.level() < 1000
  require is_ahead(wet, dry, strength)
  claim is_ahead(wet.moved(move).washed(), dry.moved(move).washed(), strength)

  lean_drops_come_first(wet, strength)
  lean_drops_come_first(dry, strength)
}

proof fn each_drip_saves_a_drop(wet: Tally, dry: Tally, moves: [Move], strength: Int) {
  spec wet_left = titrated(wet, moves, true).titer() - wet.titer()
  spec dry_left = titrated(dry, moves, true).titer() - dry.titer()

  require is_under_way(wet) and is_under_way(dry) and wet.splashes == 0
  require is_ahead(wet, dry, strength)
  decreases (moves.size, wet.above_tap())

  claim wet_left <= dry_left - drops_from_funnel(wet, moves)

  if wet.is_past_neutral() {
    if not dry.is_past_neutral() { counts_to_the_end_point(dry, moves, strength) }
    return
  }

  steps_cleanly(wet, moves)
  steps_cleanly(dry, moves)
  counts_a_drip(wet, moves)
  stays_ahead(wet, dry, moves.first() else :drip, strength)
  each_drip_saves_a_drop(stepped(wet, moves), stepped(dry, moves), rest(moves), strength)
}

proof fn no_drip_makes_no_difference(wet: Tally, moves: [Move]) {
  spec dry = Tally { ..wet, funnel: 0 }

  require is_under_way(wet) and wet.splashes == 0 and drops_from_funnel(wet, moves) <= 0
  decreases (moves.size, wet.above_tap())

  claim titrated(wet, moves, true).titer() == titrated(dry, moves, true).titer()

  if wet.is_past_neutral() { return }
  steps_cleanly(wet, moves)
  steps_cleanly(dry, moves)
  counts_a_drip(wet, moves)
  prove stepped(dry, moves) == Tally { ..stepped(wet, moves), funnel: 0 }
  no_drip_makes_no_difference(stepped(wet, moves), rest(moves))
}

proof fn shift_of_funnel(prepared: Tally, moves: [Move]) {
  spec wet = prepared.moved(:begin)
  spec (dripped, longer) =
    (drops_from_funnel(wet, moves), shift(prepared, moves, :funnel, :splashes))

  require prepared.is_sound() and prepared.can_begin()

  claim if dripped > 0 { longer <= -dripped } else { longer == 0 }

  dry = Tally { ..wet, funnel: 0 }
  prove ending_without(prepared, moves, :funnel) == titrated(dry, moves, true)
  prove ending_without(prepared, moves, :splashes) == titrated(wet, moves, true)
  has_its_strength(wet)
  each_drip_saves_a_drop(wet, dry, moves, strength_of(wet))
  if dripped <= 0 { no_drip_makes_no_difference(wet, moves) }
}
