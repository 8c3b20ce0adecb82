// Proves that each cost is put down to the right slip. What the student did is described here from
// their own moves, without looking at any replay.
import ./bench { Bench }
import ./debrief { Debrief, arithmetic_is_marked_by_the_readings, cost_and_mark_follow_the_shifts }
import ./finished_run { FinishedRun }
import ./move { Move }
import ./outcome { Findings, Outcome, handling_moves_whole_drops }
import ./replay
import ./report { Row }
import ./sample { Sample, indicator_per_drop }
import ./slip { Slip }
import ./tally { Tally, fresh_tally, stays_sound }
import ./titration { Titration }
import ./what_if { ending_without, put_right, rinsed_right, streamed, titrated }

part blame/funnel
part blame/indicator
part blame/means
part blame/preparing
part blame/titrating

// Nobody is blamed for something that they didn't do, whatever else they did. Leaving out the
// indicator costs nothing either, but loses the end point's mark.
pub proof fn a_slip_not_made_costs_nothing(finished: FinishedRun, slip: Slip) {
  spec (titrations, rows) = (finished.run.titrations, finished.report.rows)

  require every at, row in rows {
    if row.is_chosen { not was_made(titrations[at], row, slip) }
  }

  require slip != :arithmetic
    or finished.report.answer == finished.report.own_result(finished.run.sample.acid())

  claim finished.debrief().cost(slip) == 0.0
  claim finished.debrief().earns_mark(slip)
    == (slip != :end_point or every at, row in rows {
      if row.is_chosen { titrations[at].bench.has_indicator() }
    })

  each_titration_is_debriefed(finished)
  chosen_outcomes_are_unmoved(finished.debrief(), titrations, slip)
  if slip == :arithmetic {
    arithmetic_is_marked_by_the_readings(finished.debrief())
  } else {
    cost_and_mark_follow_the_shifts(finished.debrief(), slip)
  }
}

// So what's proved below of any titration is true of each one in a debrief.
pub proof fn each_titration_is_debriefed(finished: FinishedRun) {
  claim is_debrief_of(finished.debrief(), finished.run.titrations)
}

spec fn is_debrief_of(debrief: Debrief, titrations: [Titration]) -> Bool {
  titrations.size == debrief.findings.size and every at, titration in titrations {
    titration.sample() == debrief.sample and debrief.findings[at].are_of(titration)
  }
}

pub proof fn a_slip_not_made_moves_no_titer(titration: Titration, outcome: Outcome, slip: Slip) {
  require outcome.findings.are_of(titration) and not was_made(titration, outcome.row, slip)
  claim outcome.titer_shift(slip) == 0.0

  weak_alkali_lengthens_the_titer(titration, outcome)
  weak_acid_shortens_the_titer(titration, outcome)
  a_film_moves_the_titer_by_what_it_holds(titration, outcome)
  a_bubble_adds_its_own_size(titration, outcome)
  a_dripping_funnel_shortens_the_titer(titration, outcome)
  splashes_cost_the_drops_that_replaced_them(titration, outcome)
  the_end_point_costs_the_drops_past_it(titration, outcome)
  splits_at_its_beginning(titration)
  handling_moves_whole_drops(outcome, slip)
}

spec fn was_made(titration: Titration, row: Row, slip: Slip) -> Bool {
  (prepared, ended, titrating) =
    (titration.prepared(), titration.bench.tally(), titration.titrating_moves())
  match slip {
    :burette_rinse => prepared.burette_alkali < 5000 * prepared.burette
    :pipette_rinse => prepared.measured_acid() < prepared.full_measure()
    :flask_rinse => prepared.unmeasured_acid != prepared.flask_alkali
    :bubble => prepared.bubble > 0
    :funnel => drops_from_funnel(beginning(titration), titrating) > 0
    :splashes => drops_for_splashes(beginning(titration), titrating) > 0
    :end_point => not ended.is_past_neutral() or drops_overshot(beginning(titration), titrating) > 0
    :first_reading => row.first.units != 5 * prepared.level()
    :final_reading => row.final.units != 5 * ended.level()
    // This belongs to the whole run, and not to any one titration.
    :arithmetic => false
  }
}

// How many drops the debrief says that a slip added to the titer.
spec fn drops_added(outcome: Outcome, slip: Slip) -> Int { outcome.titer_shift(slip).units / 5 }

spec fn beginning(titration: Titration) -> Tally { titration.prepared().moved(:begin) }

spec fn is_tap(move: Move) -> Bool { move is :drip | :stream }

// The drops that were let out after the flask was past neutral.
spec fn drops_overshot(tally: Tally, moves: [Move]) -> Int {
  claim result >= 0

  move = moves.first() else return 0
  is_over = tally.is_past_neutral() and is_tap(move) and tally.level() < 1000
  drops_overshot(tally.moved(move), moves[1..]) + if is_over { 1 } else { 0 }
}

// The drops that were let out when washing down would have been enough to pass neutral. A
// titration that stopped short is taken to drip on.
spec fn drops_for_splashes(tally: Tally, moves: [Move]) -> Int {
  decreases (moves.size, max(tally.burette, 0) + max(tally.funnel, 0))
  claim result >= 0

  if tally.is_past_neutral() or tally.level() >= 1000 { return 0 }
  move = moves.first() else :drip
  is_needless = tally.washed().is_past_neutral() and is_tap(move)
  drops_for_splashes(tally.moved(move), rest(moves)) + if is_needless { 1 } else { 0 }
}

// The drops that fall from the funnel before it's taken out, at one for every 60 through the tap.
spec fn drops_from_funnel(tally: Tally, moves: [Move]) -> Int {
  at = moves.find(:remove_funnel) else return tally.funnel
  min(tally.funnel, (tally.released % 60 + moves[..at].count(move => is_tap(move))) / 60)
}

spec fn rest(moves: [Move]) -> [Move] { moves[min(1, moves.size)..] }

pub proof fn the_end_point_costs_the_drops_past_it(titration: Titration, outcome: Outcome) {
  require outcome.findings.are_of(titration)
  claim if titration.bench.tally().is_past_neutral() {
    drops_added(outcome, :end_point)
      == drops_overshot(beginning(titration), titration.titrating_moves())
  } else {
    drops_added(outcome, :end_point) < 0
  }

  splits_at_its_beginning(titration)
  ends_before_the_overshoot(beginning(titration), titration.titrating_moves())
}

// Nobody gets the end point's mark for a flask that couldn't turn pink. With a drop of indicator in
// it, however late, the mark goes by the titer.
pub proof fn the_end_point_needs_indicator(titration: Titration, outcome: Outcome) {
  require outcome.findings.are_of(titration)

  spec flask = titration.bench.glass.at(:flask)
  claim outcome.earns_mark(:end_point)
    == (flask.indicator >= indicator_per_drop and -1 <= drops_added(outcome, :end_point) <= 1)
}

// Two students differ only in when they add indicator, if at all. Each slip moves the titer as far
// for both, and every mark is the same but the end point's.
pub proof fn indicator_changes_nothing_else(
  titration: Titration,
  one: Outcome,
  other_titration: Titration,
  other: Outcome,
  slip: Slip,
) {
  require one.findings.are_of(titration) and other.findings.are_of(other_titration)
  require titration.start == other_titration.start and one.row == other.row
  require without_indicator(titration.preparing_moves())
    == without_indicator(other_titration.preparing_moves())
  require without_indicator(titration.titrating_moves())
    == without_indicator(other_titration.titrating_moves())

  claim one.titer_without(slip) == other.titer_without(slip)
  claim slip == :end_point or one.earns_mark(slip) == other.earns_mark(slip)

  findings_ignore_indicator(titration, one.findings)
  findings_ignore_indicator(other_titration, other.findings)
}

spec fn without_indicator(moves: [Move]) -> [Move] { moves.filter(move => move != :add_indicator) }

pub proof fn splashes_cost_the_drops_that_replaced_them(titration: Titration, outcome: Outcome) {
  require outcome.findings.are_of(titration)
  claim drops_added(outcome, :splashes)
    == drops_for_splashes(beginning(titration), titration.titrating_moves())

  // Someone who never used a stream is never blamed for a splash.
  claim if not titration.titrating_moves().has(:stream) { drops_added(outcome, :splashes) == 0 }

  splits_at_its_beginning(titration)
  washing_saves_the_needless_drops(beginning(titration), titration.titrating_moves())
  if not titration.titrating_moves().has(:stream) {
    drips_never_splash(beginning(titration), titration.titrating_moves())
  }
}

// Water in the burette never shortens the titer. Every 1% of it adds at least three drops.
pub proof fn weak_alkali_lengthens_the_titer(titration: Titration, outcome: Outcome) {
  require outcome.findings.are_of(titration)

  spec prepared = titration.prepared()
  spec missing = 5000 * prepared.burette - prepared.burette_alkali
  claim drops_added(outcome, :burette_rinse) >= missing / max(prepared.burette, 1) / 15
  claim if missing == 0 { drops_added(outcome, :burette_rinse) == 0 }

  splits_at_its_beginning(titration)
  shift_of_burette_rinse(prepared, titration.titrating_moves())
}

// Water in the pipette shortens the titer by at least the whole drops that the lost acid would
// take.
pub proof fn weak_acid_shortens_the_titer(titration: Titration, outcome: Outcome) {
  require outcome.findings.are_of(titration)

  spec prepared = titration.prepared()
  spec missing = prepared.full_measure() - prepared.measured_acid()
  claim missing >= 0 and drops_added(outcome, :pipette_rinse) <= -(missing / 5000)
  claim if missing == 0 { drops_added(outcome, :pipette_rinse) == 0 }

  splits_at_its_beginning(titration)
  shifts_of_acid_rinses(prepared, titration.titrating_moves())
}

// Acid to spare in the flask's film lengthens the titer by the drops that it takes, and alkali to
// spare shortens it.
pub proof fn a_film_moves_the_titer_by_what_it_holds(titration: Titration, outcome: Outcome) {
  require outcome.findings.are_of(titration)

  spec prepared = titration.prepared()
  spec spare_acid = prepared.unmeasured_acid - prepared.flask_alkali
  spec added = drops_added(outcome, :flask_rinse)
  claim if spare_acid >= 0 {
    spare_acid / 5000 <= added <= spare_acid.ceil_div(4899)
  } else {
    -spare_acid / 5000 <= -added <= (-spare_acid).ceil_div(4899)
  }

  // A first titration's film is either water, or ten drops of acid from a rinse.
  claim if titration.start == Bench(titration.sample()) and spare_acid != 0 { 7 <= added <= 13 }

  if titration.start == Bench(titration.sample()) {
    a_fresh_film_is_water_or_acid(titration.sample(), titration.preparing_moves())
  }

  splits_at_its_beginning(titration)
  shifts_of_acid_rinses(prepared, titration.titrating_moves())
}

// The one drop more is because diluted drops can differ from each other by a nanomole.
pub proof fn a_bubble_adds_its_own_size(titration: Titration, outcome: Outcome) {
  require outcome.findings.are_of(titration)

  spec prepared = titration.prepared()
  spec added = drops_added(outcome, :bubble)
  claim if prepared.bubble > 0 {
    prepared.bubble <= added <= prepared.bubble + 1
  } else {
    added == 0
  }

  splits_at_its_beginning(titration)
  shift_of_bubble(prepared, titration.titrating_moves())
}

// Its drops lift the level. They're also at full strength, which can save more if the rest is weak.
pub proof fn a_dripping_funnel_shortens_the_titer(titration: Titration, outcome: Outcome) {
  require outcome.findings.are_of(titration)

  spec (dripped, added) = (
    drops_from_funnel(beginning(titration), titration.titrating_moves()),
    drops_added(outcome, :funnel),
  )
  claim if dripped > 0 { added <= -dripped } else { added == 0 }

  splits_at_its_beginning(titration)
  shift_of_funnel(titration.prepared(), titration.titrating_moves())
}

// No error can hide in the part that's nobody's slip. A drop is worth 0.0002 mol/L of hydrogen
// ions.
pub proof fn the_last_drop_costs_at_most_a_drop(finished: FinishedRun) {
  claim 0 < finished.debrief().last_drop().units * finished.run.sample.acid().protons <= 20

  perfect_titers_pass_neutral_by_a_drop(finished.debrief(), finished.run.titrations)
}

// The two replays that the debrief shows side by side are those that the slip's cost comes from.
pub proof fn the_replays_show_the_cost(titration: Titration, outcome: Outcome, slip: Slip) {
  require outcome.findings.are_of(titration) and slip.is_handling()
  claim outcome.titer_with(slip).units == 5 * replay.keeping(titration, slip).bench.titer()
  claim outcome.titer_without(slip).units == 5 * replay.without(titration, slip).bench.titer()
}
