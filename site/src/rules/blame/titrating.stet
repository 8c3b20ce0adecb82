// Lemmas about the slips that are made at the tap. Most go by induction, a move at a time.
part of blame

spec fn is_under_way(tally: Tally) -> Bool { tally.is_sound() and tally.has_begun }

proof fn plays_in_parts(tally: Tally, first: [Move], second: [Move]) {
  claim tally.played(first + second) == tally.played(first).played(second)

  if second.size > 0 { plays_in_parts(tally, first, second[..second.size - 1]) }
}

proof fn splits_at_its_beginning(titration: Titration) {
  require titration.bench.has_begun()
  claim titration.prepared().is_sound()
    and titration.prepared().can_begin()
    and is_under_way(beginning(titration))
  claim titration.bench.tally() == beginning(titration).played(titration.titrating_moves())
  claim titration.bench.first_level == titration.prepared().level()

  stays_sound(titration.prepared(), :begin)
  plays_in_parts(
    titration.start.tally(),
    titration.preparing_moves() + [Move.begin],
    titration.titrating_moves(),
  )
}

// What any one move does during a titration.
proof fn takes_a_step(tally: Tally, move: Move) {
  spec next = tally.moved(move)

  require is_under_way(tally)

  claim is_under_way(next) and is_under_way(next.washed())
  claim next.first_level == tally.first_level and next.flask_acid == tally.flask_acid
  claim next.level() >= tally.level() and next.flask_alkali >= tally.flask_alkali
  claim next.washed().flask_alkali >= tally.washed().flask_alkali
  claim tally.is_past_neutral() or tally.level() < 1000

  // The funnel runs dry long before the end point, so there each drop shows on the scale.
  claim if next.washed().is_past_neutral() {
    tally.funnel == 0
      and next.level() == tally.level() + if is_tap(move) and tally.level() < 1000 { 1 } else { 0 }
  }

  stays_sound(tally, move)
}

proof fn needs_another_drop(tally: Tally) {
  spec ending = titrated(tally, [], false)

  require is_under_way(tally) and not tally.is_past_neutral()
  decreases tally.above_tap()

  claim ending.titer() > tally.titer()

  takes_a_step(tally, :drip)
  if not tally.moved(:drip).is_past_neutral() { needs_another_drop(tally.moved(:drip)) }
}

proof fn ends_before_the_overshoot(tally: Tally, moves: [Move]) {
  spec (own, replayed) = (tally.played(moves), titrated(tally, moves, false))

  require is_under_way(tally)
  decreases moves.size

  claim if tally.is_past_neutral() { own.is_past_neutral() }
  claim if own.is_past_neutral() {
    own.titer() == replayed.titer() + drops_overshot(tally, moves)
  } else {
    own.titer() < replayed.titer()
  }

  if moves.first() is some(move) {
    takes_a_step(tally, move)
    plays_in_parts(tally, [move], moves[1..])
    ends_before_the_overshoot(tally.moved(move), moves[1..])
  } else {
    if not tally.is_past_neutral() { needs_another_drop(tally) }
  }
}

proof fn washing_saves_the_needless_drops(tally: Tally, moves: [Move]) {
  require is_under_way(tally)
  decreases (moves.size, tally.above_tap())
  claim titrated(tally, moves, false).titer()
    == titrated(tally.washed(), moves, true).titer() + drops_for_splashes(tally, moves)

  if tally.is_past_neutral() { return }
  move = moves.first() else :drip
  takes_a_step(tally, move)
  prove tally.washed().moved(move).washed() == tally.moved(move).washed()
  prove tally.washed().moved(:drip) == tally.moved(:drip).washed()
  washing_saves_the_needless_drops(tally.moved(move), rest(moves))
}

proof fn drips_never_splash(tally: Tally, moves: [Move]) {
  require is_under_way(tally) and tally.splashes == 0 and not moves.has(:stream)
  decreases (moves.size, tally.above_tap())
  claim drops_for_splashes(tally, moves) == 0

  if tally.is_past_neutral() { return }
  move = moves.first() else :drip
  takes_a_step(tally, move)
  drips_never_splash(tally.moved(move), rest(moves))
}
