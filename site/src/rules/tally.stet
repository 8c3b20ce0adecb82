// A model of the bench, for proofs. It keeps just the numbers that decide a titer, and says what
// each move does to them. Its figures are written out again on purpose, so that a slip in the
// bench's own can't change both.
import ./move { Glass, Move, Rinse }
import ./sample { Sample }

// Acid and alkali are in nanomoles, and the rest is in drops. A drop of the alkali holds 5,000.
pub spec data Tally {
  acid_per_drop: Int,
  fill_level: Int,
  burette: Int = 16,
  burette_alkali: Int = 0,
  funnel: Int = 0,
  bubble: Int = 8,
  pipette_acid: Int = 0,
  has_aliquot: Bool = false,
  flask_acid: Int = 0,
  // This is the part of the flask's acid that a rinse or an earlier titration left there.
  unmeasured_acid: Int = 0,
  flask_alkali: Int = 0,
  splashes: Int = 0,
  splashed_alkali: Int = 0,
  has_begun: Bool = false,
  first_level: Int = 0,
  released: Int = 0,
}

pub spec fn fresh_tally(sample: Sample) -> Tally {
  Tally { acid_per_drop: sample.acid_per_drop(), fill_level: 6 + sample.number * 7 % 40 }
}

pub spec fn Tally.level(self) -> Int { 1040 - @burette }

pub spec fn Tally.titer(self) -> Int { @level() - @first_level }

pub spec fn Tally.above_tap(self) -> Int { @burette + @funnel }

pub spec fn Tally.is_past_neutral(self) -> Bool { @flask_alkali > @flask_acid }

pub spec fn Tally.can_begin(self) -> Bool {
  not @has_begun and @has_aliquot and @burette + 8 - @bubble >= 840
}

// A move that the bench would refuse changes nothing.
pub spec fn Tally.moved(self, move: Move) -> Tally {
  match move {
    :rinse(glass, rinse) if not @has_begun => @rinsed(glass, rinse)
    :fill if not @has_begun and @level() > @fill_level => @filled()
    :remove_funnel => Tally { ..self, funnel: 0 }
    :pipette_acid if not @has_begun and not @has_aliquot => @pipetted()
    :begin if @can_begin() => Tally { ..self, has_begun: true, first_level: @level(), released: 0 }
    :drip | :stream if @level() < 1000 => @tapped(move == :stream).topped_up()
    :wash_down => @washed()
    else => self
  }
}

pub spec fn Tally.played(self, moves: [Move]) -> Tally {
  claim result.acid_per_drop == @acid_per_drop

  move = moves.last() else return self
  @played(moves[..moves.size - 1]).moved(move)
}

spec fn Tally.rinsed(self, glass: Glass, rinse: Rinse) -> Tally {
  acid = if rinse == :water { 0 } else { @acid_per_drop }
  alkali = if rinse == :water { 0 } else { 5000 }
  match glass {
    :burette => Tally { ..self, burette: 16, burette_alkali: 16 * alkali, funnel: 0, bubble: 8 }
    :pipette => Tally { ..self, pipette_acid: 5 * acid }
    :flask => Tally {
      ..self,
      flask_acid: 10 * acid,
      unmeasured_acid: 10 * acid,
      flask_alkali: 0,
      has_aliquot: false,
    }
  }
}

// The model doesn't count the flask's drops, so it's told what the film holds.
pub spec fn Tally.poured_away(self, film_acid: Int, film_alkali: Int) -> Tally {
  Tally {
    acid_per_drop: @acid_per_drop,
    fill_level: @fill_level,
    burette: @burette,
    burette_alkali: @burette_alkali,
    funnel: @funnel,
    bubble: @bubble,
    pipette_acid: @pipette_acid,
    flask_acid: film_acid,
    unmeasured_acid: film_acid,
    flask_alkali: film_alkali,
  }
}

spec fn Tally.filled(self) -> Tally {
  added = @level() - @fill_level
  Tally {
    ..self,
    burette: @burette + added,
    burette_alkali: @burette_alkali + 5000 * added,
    funnel: 5,
  }
}

// 500 drops of acid join the 5 that the pipette was wet with, and 500 of the mixture are let out.
spec fn Tally.pipetted(self) -> Tally {
  held = @pipette_acid + 500 * @acid_per_drop
  delivered = held * 500 / 505
  Tally {
    ..self,
    pipette_acid: held - delivered,
    flask_acid: @flask_acid + delivered,
    has_aliquot: true,
  }
}

// The alkali in the next drop through the tap.
pub spec fn Tally.next_drop(self) -> Int { @burette_alkali / max(@burette, 1) }

spec fn Tally.tapped(self, is_fast: Bool) -> Tally {
  (alkali, released) = (@next_drop(), @released + 1)
  left = Tally { ..self, burette: @burette - 1, burette_alkali: @burette_alkali - alkali, released }
  if @bubble > 0 and (is_fast or released % 25 == 0) {
    return Tally { ..left, bubble: @bubble - 1 }
  }

  if not @has_begun { return left }
  if is_fast and released % 80 == 0 {
    return Tally { ..left, splashes: @splashes + 1, splashed_alkali: @splashed_alkali + alkali }
  }

  Tally { ..left, flask_alkali: @flask_alkali + alkali }
}

spec fn Tally.topped_up(self) -> Tally {
  if @released % 60 != 0 or @funnel <= 0 { return self }
  Tally {
    ..self,
    funnel: @funnel - 1,
    burette: @burette + 1,
    burette_alkali: @burette_alkali + 5000,
  }
}

pub spec fn Tally.washed(self) -> Tally {
  Tally { ..self, flask_alkali: @flask_alkali + @splashed_alkali, splashes: 0, splashed_alkali: 0 }
}

// What's true after any moves at all.
pub spec fn Tally.is_sound(self) -> Bool {
  3500 <= @acid_per_drop <= 6000
    and 6 <= @fill_level <= 45
    and @released >= 0
    and @has_sound_burette()
    and @has_sound_acid()
    and if @has_begun {
      @has_sound_titration()
    } else {
      0 <= @flask_alkali <= 50_000
        and @splashes == 0
        and @splashed_alkali == 0
        and @first_level == 0
    }
}

// It's either just wet, or else on its scale with alkali that's at least 98% of full strength.
spec fn Tally.has_sound_burette(self) -> Bool {
  0 <= @funnel <= 5
    and 0 <= @bubble <= 8
    and @above_tap() < 1040
    and 0 <= @burette_alkali <= 5000 * @burette
    and (@burette == 16 or (@burette >= 40 and @burette_alkali >= 4900 * @burette))
}

// The acid that came from the pipette.
pub spec fn Tally.measured_acid(self) -> Int { @flask_acid - @unmeasured_acid }

pub spec fn Tally.full_measure(self) -> Int {
  if @has_aliquot { 500 * @acid_per_drop } else { 0 }
}

spec fn Tally.has_sound_acid(self) -> Bool {
  0 <= @pipette_acid <= 5 * @acid_per_drop
    and 0 <= @unmeasured_acid <= 10 * @acid_per_drop
    and @full_measure() * 99 <= @measured_acid() * 100 <= @full_measure() * 100
}

spec fn Tally.has_sound_titration(self) -> Bool {
  @has_aliquot
    and @burette >= 40
    and 0 <= @first_level <= @level()
    and @burette + @released >= 832
    and @above_tap() + @released < 1040
    and (@bubble == 0 or @bubble + @released / 25 <= 8)
    and (@funnel == 0 or @funnel + @released / 60 <= 5)
    and 0 <= @splashes <= @released
    and 0 <= @splashed_alkali <= 5000 * @splashes
    and 0 <= @flask_alkali <= 5000 * (10 + @released) - @splashed_alkali
    // Every drop has reached the flask, but for a bubble's worth and one splash in 80.
    and @flask_alkali >= 4900 * (@released - (8 - @bubble) - @released / 80)
}

// However badly it was prepared, the flask is past neutral before the burette runs out.
pub proof fn alkali_lasts(tally: Tally) {
  require tally.is_sound() and tally.has_begun and not tally.is_past_neutral()
  claim tally.level() < 1000
}

pub proof fn stays_sound(tally: Tally, move: Move) {
  require tally.is_sound()
  claim tally.moved(move).is_sound()

  if tally.burette >= 40 { drops_keep_their_strength(tally, 4900, 5000) }
}

// If the burette's alkali is between two strengths, so is the next drop, and so is what's left.
pub proof fn drops_keep_their_strength(tally: Tally, least: Int, most: Int) {
  spec (drops, alkali, drop) = (tally.burette, tally.burette_alkali, tally.next_drop())

  require drops > 0 and least >= 0 and least * drops <= alkali <= most * drops

  claim least <= drop <= most and least * (drops - 1) <= alkali - drop <= most * (drops - 1)
}
