// Proves that each cost is put down to the right slip. What the student did is described here from
// their own run, without looking at any replay.
import ./attempt { Attempt }
import ./bench { Bench }
import ./debrief { Debrief, arithmetic_is_marked_by_the_readings, cost_and_mark_follow_the_shifts }
import ./move { Move }
import ./outcome { Findings, Outcome, handling_moves_whole_drops }
import ./replay
import ./report { Row }
import ./run { Run }
import ./sample { Sample, indicator_per_drop }
import ./slip { Slip }
import ./tally { Tally, fresh_tally, stays_sound }
import ./what_if { ending_without, put_right, rinsed_right, streamed, titrated }

part blame/funnel
part blame/indicator
part blame/means
part blame/preparing
part blame/titrating

// Nobody is blamed for something that they didn't do, whatever else they did. Leaving out the
// indicator costs nothing either, but loses the end point's mark.
pub proof fn a_slip_not_made_costs_nothing(attempt: Attempt, slip: Slip) {
  spec (runs, rows) = (attempt.series().runs(), attempt.report.rows())

  require every at, row in rows {
    if row.is_chosen { not was_made(runs[at], row, slip) }
  }

  require slip != :arithmetic
    or attempt.report.answer == attempt.report.own_result(attempt.sample.acid())

  claim attempt.debrief().cost(slip) == 0.0
  claim attempt.debrief().earns_mark(slip)
    == (slip != :end_point or every at, row in rows {
      if row.is_chosen { runs[at].bench.has_indicator() }
    })

  each_titration_is_debriefed(attempt)
  chosen_outcomes_are_unmoved(attempt.debrief(), runs, slip)
  if slip == :arithmetic {
    arithmetic_is_marked_by_the_readings(attempt.debrief())
  } else {
    cost_and_mark_follow_the_shifts(attempt.debrief(), slip)
  }
}

// So what's proved below of any titration is true of each one in a debrief.
pub proof fn each_titration_is_debriefed(attempt: Attempt) {
  claim is_debrief_of(attempt.debrief(), attempt.series().runs())
}

spec fn is_debrief_of(debrief: Debrief, runs: [Run]) -> Bool {
  runs.size == debrief.findings.size and every at, run in runs {
    run.sample() == debrief.sample and debrief.findings[at].are_of(run)
  }
}

pub proof fn a_slip_not_made_moves_no_titer(run: Run, outcome: Outcome, slip: Slip) {
  require outcome.findings.are_of(run) and not was_made(run, outcome.row, slip)
  claim outcome.titer_shift(slip) == 0.0

  weak_alkali_lengthens_the_titer(run, outcome)
  weak_acid_shortens_the_titer(run, outcome)
  a_film_moves_the_titer_by_what_it_holds(run, outcome)
  a_bubble_adds_its_own_size(run, outcome)
  a_dripping_funnel_shortens_the_titer(run, outcome)
  splashes_cost_the_drops_that_replaced_them(run, outcome)
  the_end_point_costs_the_drops_past_it(run, outcome)
  splits_at_its_beginning(run)
  handling_moves_whole_drops(outcome, slip)
}

spec fn was_made(run: Run, row: Row, slip: Slip) -> Bool {
  (prepared, ended, titrating) = (run.prepared(), run.bench.tally(), run.titrating_moves())
  match slip {
    :burette_rinse => prepared.burette_alkali < 5000 * prepared.burette
    :pipette_rinse => prepared.measured_acid() < prepared.full_measure()
    :flask_rinse => prepared.unmeasured_acid != prepared.flask_alkali
    :bubble => prepared.bubble > 0
    :funnel => drops_from_funnel(beginning(run), titrating) > 0
    :splashes => drops_for_splashes(beginning(run), titrating) > 0
    :end_point => not ended.is_past_neutral() or drops_overshot(beginning(run), titrating) > 0
    :first_reading => row.first.units != 5 * prepared.level()
    :final_reading => row.final.units != 5 * ended.level()
    // This belongs to the whole run, and not to any one titration.
    :arithmetic => false
  }
}

// How many drops the debrief says that a slip added to the titer.
spec fn drops_added(outcome: Outcome, slip: Slip) -> Int { outcome.titer_shift(slip).units / 5 }

spec fn beginning(run: Run) -> Tally { run.prepared().moved(:begin) }

spec fn is_tap(move: Move) -> Bool { move is :drip | :stream }

// The drops that were let out after the flask was past neutral.
spec fn drops_overshot(tally: Tally, moves: [Move]) -> Int {
  claim result >= 0

  move = moves.first() else return 0
  is_over = tally.is_past_neutral() and is_tap(move) and tally.level() < 1000
  drops_overshot(tally.moved(move), moves[1..]) + if is_over { 1 } else { 0 }
}

// The drops that were let out when washing down would have been enough to pass neutral. A run that
// stopped short is taken to drip on.
spec fn drops_for_splashes(tally: Tally, moves: [Move]) -> Int {
  decreases (moves.size, max(tally.burette, 0) + max(tally.funnel, 0))
  claim result >= 0

  if tally.is_past_neutral() or tally.level() >= 1000 { return 0 }
  move = moves.first() else :drip
  is_needless = tally.washed().is_past_neutral() and is_tap(move)
  drops_for_splashes(tally.moved(move), rest(moves)) + if is_needless { 1 } else { 0 }
}

// The drops that fall from the funnel before it's taken out, at one for every 60 through the tap.
spec fn drops_from_funnel(tally: Tally, moves: [Move]) -> Int {
  at = moves.find(:remove_funnel) else return tally.funnel
  min(tally.funnel, (tally.released % 60 + moves[..at].count(move => is_tap(move))) / 60)
}

spec fn rest(moves: [Move]) -> [Move] { moves[min(1, moves.size)..] }

pub proof fn the_end_point_costs_the_drops_past_it(run: Run, outcome: Outcome) {
  require outcome.findings.are_of(run)
  claim if run.bench.tally().is_past_neutral() {
    drops_added(outcome, :end_point) == drops_overshot(beginning(run), run.titrating_moves())
  } else {
    drops_added(outcome, :end_point) < 0
  }

  splits_at_its_beginning(run)
  ends_before_the_overshoot(beginning(run), run.titrating_moves())
}

// Nobody gets the end point's mark for a flask that couldn't turn pink. With a drop of indicator in
// it, however late, the mark goes by the titer.
pub proof fn the_end_point_needs_indicator(run: Run, outcome: Outcome) {
  require outcome.findings.are_of(run)

  spec flask = run.bench.glass.at(:flask)
  claim outcome.earns_mark(:end_point)
    == (flask.indicator >= indicator_per_drop and -1 <= drops_added(outcome, :end_point) <= 1)
}

// Two students differ only in when they add indicator, if at all. Each slip moves the titer as far
// for both, and every mark is the same but the end point's.
pub proof fn indicator_changes_nothing_else(
  run: Run,
  one: Outcome,
  other_run: Run,
  other: Outcome,
  slip: Slip,
) {
  require one.findings.are_of(run) and other.findings.are_of(other_run)
  require run.start == other_run.start and one.row == other.row
  require without_indicator(run.preparing_moves()) == without_indicator(other_run.preparing_moves())
  require without_indicator(run.titrating_moves()) == without_indicator(other_run.titrating_moves())

  claim one.titer_without(slip) == other.titer_without(slip)
  claim slip == :end_point or one.earns_mark(slip) == other.earns_mark(slip)

  findings_ignore_indicator(run, one.findings)
  findings_ignore_indicator(other_run, other.findings)
}

spec fn without_indicator(moves: [Move]) -> [Move] { moves.filter(move => move != :add_indicator) }

pub proof fn splashes_cost_the_drops_that_replaced_them(run: Run, outcome: Outcome) {
  require outcome.findings.are_of(run)
  claim drops_added(outcome, :splashes) == drops_for_splashes(beginning(run), run.titrating_moves())

  // Someone who never used a stream is never blamed for a splash.
  claim if not run.titrating_moves().has(:stream) { drops_added(outcome, :splashes) == 0 }

  splits_at_its_beginning(run)
  washing_saves_the_needless_drops(beginning(run), run.titrating_moves())
  if not run.titrating_moves().has(:stream) {
    drips_never_splash(beginning(run), run.titrating_moves())
  }
}

// Water in the burette never shortens the titer. Every 1% of it adds at least three drops.
pub proof fn weak_alkali_lengthens_the_titer(run: Run, outcome: Outcome) {
  require outcome.findings.are_of(run)

  spec prepared = run.prepared()
  spec missing = 5000 * prepared.burette - prepared.burette_alkali
  claim drops_added(outcome, :burette_rinse) >= missing / max(prepared.burette, 1) / 15
  claim if missing == 0 { drops_added(outcome, :burette_rinse) == 0 }

  splits_at_its_beginning(run)
  shift_of_burette_rinse(prepared, run.titrating_moves())
}

// Water in the pipette shortens the titer by at least the whole drops that the lost acid would
// take.
pub proof fn weak_acid_shortens_the_titer(run: Run, outcome: Outcome) {
  require outcome.findings.are_of(run)

  spec prepared = run.prepared()
  spec missing = prepared.full_measure() - prepared.measured_acid()
  claim missing >= 0 and drops_added(outcome, :pipette_rinse) <= -(missing / 5000)
  claim if missing == 0 { drops_added(outcome, :pipette_rinse) == 0 }

  splits_at_its_beginning(run)
  shifts_of_acid_rinses(prepared, run.titrating_moves())
}

// Acid to spare in the flask's film lengthens the titer by the drops that it takes, and alkali to
// spare shortens it.
pub proof fn a_film_moves_the_titer_by_what_it_holds(run: Run, outcome: Outcome) {
  require outcome.findings.are_of(run)

  spec prepared = run.prepared()
  spec spare_acid = prepared.unmeasured_acid - prepared.flask_alkali
  spec added = drops_added(outcome, :flask_rinse)
  claim if spare_acid >= 0 {
    spare_acid / 5000 <= added <= spare_acid.ceil_div(4899)
  } else {
    -spare_acid / 5000 <= -added <= (-spare_acid).ceil_div(4899)
  }

  // A first titration's film is either water, or ten drops of acid from a rinse.
  claim if run.start == Bench(run.sample()) and spare_acid != 0 { 7 <= added <= 13 }

  if run.start == Bench(run.sample()) {
    a_fresh_film_is_water_or_acid(run.sample(), run.preparing_moves())
  }

  splits_at_its_beginning(run)
  shifts_of_acid_rinses(prepared, run.titrating_moves())
}

// The one drop more is because diluted drops can differ from each other by a nanomole.
pub proof fn a_bubble_adds_its_own_size(run: Run, outcome: Outcome) {
  require outcome.findings.are_of(run)

  spec prepared = run.prepared()
  spec added = drops_added(outcome, :bubble)
  claim if prepared.bubble > 0 {
    prepared.bubble <= added <= prepared.bubble + 1
  } else {
    added == 0
  }

  splits_at_its_beginning(run)
  shift_of_bubble(prepared, run.titrating_moves())
}

// Its drops lift the level. They're also at full strength, which can save more if the rest is weak.
pub proof fn a_dripping_funnel_shortens_the_titer(run: Run, outcome: Outcome) {
  require outcome.findings.are_of(run)

  spec (dripped, added) =
    (drops_from_funnel(beginning(run), run.titrating_moves()), drops_added(outcome, :funnel))
  claim if dripped > 0 { added <= -dripped } else { added == 0 }

  splits_at_its_beginning(run)
  shift_of_funnel(run.prepared(), run.titrating_moves())
}

// No error can hide in the part that's nobody's slip. A drop is worth 0.0002 mol/L of hydrogen
// ions.
pub proof fn the_last_drop_costs_at_most_a_drop(attempt: Attempt) {
  claim 0 < attempt.debrief().last_drop().units * attempt.sample.acid().protons <= 20

  perfect_titers_pass_neutral_by_a_drop(attempt.debrief(), attempt.series().runs())
}

// The two runs that the debrief plays side by side are the ones that the slip's cost comes from.
pub proof fn the_replays_show_the_cost(run: Run, outcome: Outcome, slip: Slip) {
  require outcome.findings.are_of(run) and slip.is_handling()
  claim outcome.titer_with(slip).units == 5 * replay.keeping(run, slip).bench.titer()
  claim outcome.titer_without(slip).units == 5 * replay.without(run, slip).bench.titer()
}
