// Proves that each cost is put down to the right slip. What the student did is described here from
// their own run, without looking at any replay.
import ./attempt { Attempt }
import ./debrief { Findings, cost_and_mark_follow_the_shift }
import ./move { Move }
import ./replay
import ./run { Run }
import ./slip { Slip }
import ./tally { Tally, stays_sound }
import ./what_if { ending_without, put_right, rinsed_right, streamed, titrated }

part blame/funnel
part blame/indicator
part blame/preparing
part blame/titrating

// Nobody is blamed for something that they didn't do, whatever else they did. Leaving out the
// indicator costs nothing either, but loses the end point's mark.
pub proof fn a_slip_not_made_costs_nothing(attempt: Attempt, slip: Slip) {
  require not was_made(attempt, slip)
  claim attempt.debrief().cost(slip) == 0.0
  claim attempt.debrief().earns_mark(slip)
    == (slip != :end_point or attempt.run().bench.has_indicator())

  weak_alkali_lengthens_the_titer(attempt)
  weak_acid_shortens_the_titer(attempt)
  extra_acid_lengthens_the_titer(attempt)
  a_bubble_adds_its_own_size(attempt)
  a_dripping_funnel_shortens_the_titer(attempt)
  splashes_cost_the_drops_that_replaced_them(attempt)
  the_end_point_costs_the_drops_past_it(attempt)
  splits_at_its_beginning(attempt.run())
  if slip != :arithmetic { cost_and_mark_follow_the_shift(attempt.debrief(), slip) }
}

spec fn was_made(attempt: Attempt, slip: Slip) -> Bool {
  (run, report) = (attempt.run(), attempt.report)
  (prepared, ended, titration) = (run.prepared(), run.bench.tally(), run.titration())
  match slip {
    :burette_rinse => prepared.burette_alkali < 5000 * prepared.burette
    :pipette_rinse => prepared.measured_acid() < prepared.full_measure()
    :flask_rinse => prepared.unmeasured_acid > 0
    :bubble => prepared.bubble > 0
    :funnel => drops_from_funnel(beginning(run), titration) > 0
    :splashes => drops_for_splashes(beginning(run), titration) > 0
    :end_point => not ended.is_past_neutral() or drops_overshot(beginning(run), titration) > 0
    :first_reading => report.first.units != 5 * prepared.level()
    :final_reading => report.final.units != 5 * ended.level()
    :arithmetic => report.answer != report.own_result(attempt.sample.acid())
  }
}

// How many drops the debrief says that a slip added to the titer.
spec fn drops_added(attempt: Attempt, slip: Slip) -> Int {
  attempt.debrief().titer_shift(slip).units / 5
}

spec fn beginning(run: Run) -> Tally { run.prepared().moved(:begin) }

spec fn is_tap(move: Move) -> Bool { move is :drip | :stream }

// The drops that were let out after the flask was past neutral.
spec fn drops_overshot(tally: Tally, moves: [Move]) -> Int {
  claim result >= 0

  move = moves.first() else return 0
  is_over = tally.is_past_neutral() and is_tap(move) and tally.level() < 1000
  drops_overshot(tally.moved(move), moves[1..]) + if is_over { 1 } else { 0 }
}

// The drops that were let out when washing down would have been enough to pass neutral. A run that
// stopped short is taken to drip on.
spec fn drops_for_splashes(tally: Tally, moves: [Move]) -> Int {
  decreases (moves.size, max(tally.burette, 0) + max(tally.funnel, 0))
  claim result >= 0

  if tally.is_past_neutral() or tally.level() >= 1000 { return 0 }
  move = moves.first() else :drip
  is_needless = tally.washed().is_past_neutral() and is_tap(move)
  drops_for_splashes(tally.moved(move), rest(moves)) + if is_needless { 1 } else { 0 }
}

// The drops that fall from the funnel before it's taken out, at one for every 60 through the tap.
spec fn drops_from_funnel(tally: Tally, moves: [Move]) -> Int {
  at = moves.find(:remove_funnel) else return tally.funnel
  min(tally.funnel, (tally.released % 60 + moves[..at].count(move => is_tap(move))) / 60)
}

spec fn rest(moves: [Move]) -> [Move] { moves[min(1, moves.size)..] }

pub proof fn the_end_point_costs_the_drops_past_it(attempt: Attempt) {
  spec run = attempt.run()
  claim if run.bench.tally().is_past_neutral() {
    drops_added(attempt, :end_point) == drops_overshot(beginning(run), run.titration())
  } else {
    drops_added(attempt, :end_point) < 0
  }

  splits_at_its_beginning(run)
  ends_before_the_overshoot(beginning(run), run.titration())
}

// Nobody gets the end point's mark for a flask that couldn't turn pink. With indicator in it,
// however late, the mark goes by the titer.
pub proof fn the_end_point_needs_indicator(attempt: Attempt) {
  spec flask = attempt.run().bench.glass.at(:flask)
  claim attempt.debrief().earns_mark(:end_point)
    == (flask.indicator > 0 and -1 <= drops_added(attempt, :end_point) <= 1)
}

// Two students differ only in when they add indicator, if at all. Every cost is the same for both,
// and so is every mark but the end point's.
pub proof fn indicator_changes_nothing_else(one: Attempt, other: Attempt, slip: Slip) {
  spec (run, other_run) = (one.run(), other.run())

  require one.sample == other.sample and one.report == other.report
  require without_indicator(run.preparation()) == without_indicator(other_run.preparation())
  require without_indicator(run.titration()) == without_indicator(other_run.titration())

  claim one.debrief().cost(slip) == other.debrief().cost(slip)
  claim slip == :end_point or one.debrief().earns_mark(slip) == other.debrief().earns_mark(slip)

  findings_ignore_indicator(run)
  findings_ignore_indicator(other_run)
}

spec fn without_indicator(moves: [Move]) -> [Move] { moves.filter(move => move != :add_indicator) }

pub proof fn splashes_cost_the_drops_that_replaced_them(attempt: Attempt) {
  spec run = attempt.run()
  claim drops_added(attempt, :splashes) == drops_for_splashes(beginning(run), run.titration())

  // Someone who never used a stream is never blamed for a splash.
  claim if not run.titration().has(:stream) { drops_added(attempt, :splashes) == 0 }

  splits_at_its_beginning(run)
  washing_saves_the_needless_drops(beginning(run), run.titration())
  if not run.titration().has(:stream) { drips_never_splash(beginning(run), run.titration()) }
}

// Water in the burette never shortens the titer. Every 1% of it adds at least three drops.
pub proof fn weak_alkali_lengthens_the_titer(attempt: Attempt) {
  spec prepared = attempt.run().prepared()
  spec missing = 5000 * prepared.burette - prepared.burette_alkali
  claim drops_added(attempt, :burette_rinse) >= missing / max(prepared.burette, 1) / 15
  claim if missing == 0 { drops_added(attempt, :burette_rinse) == 0 }

  splits_at_its_beginning(attempt.run())
  shift_of_burette_rinse(prepared, attempt.run().titration())
}

// Water in the pipette shortens the titer by at least the whole drops that the lost acid would
// take.
pub proof fn weak_acid_shortens_the_titer(attempt: Attempt) {
  spec prepared = attempt.run().prepared()
  spec missing = prepared.full_measure() - prepared.measured_acid()
  claim missing >= 0 and drops_added(attempt, :pipette_rinse) <= -(missing / 5000)
  claim if missing == 0 { drops_added(attempt, :pipette_rinse) == 0 }

  splits_at_its_beginning(attempt.run())
  shifts_of_acid_rinses(prepared, attempt.run().titration())
}

pub proof fn extra_acid_lengthens_the_titer(attempt: Attempt) {
  spec prepared = attempt.run().prepared()
  spec added = drops_added(attempt, :flask_rinse)
  claim if prepared.unmeasured_acid > 0 { 7 <= added <= 13 } else { added == 0 }

  splits_at_its_beginning(attempt.run())
  shifts_of_acid_rinses(prepared, attempt.run().titration())
}

// The one drop more is because diluted drops can differ from each other by a nanomole.
pub proof fn a_bubble_adds_its_own_size(attempt: Attempt) {
  spec prepared = attempt.run().prepared()
  spec added = drops_added(attempt, :bubble)
  claim if prepared.bubble > 0 {
    prepared.bubble <= added <= prepared.bubble + 1
  } else {
    added == 0
  }

  splits_at_its_beginning(attempt.run())
  shift_of_bubble(prepared, attempt.run().titration())
}

// Its drops lift the level. They're also at full strength, which can save more if the rest is weak.
pub proof fn a_dripping_funnel_shortens_the_titer(attempt: Attempt) {
  spec run = attempt.run()
  spec (dripped, added) =
    (drops_from_funnel(beginning(run), run.titration()), drops_added(attempt, :funnel))
  claim if dripped > 0 { added <= -dripped } else { added == 0 }

  splits_at_its_beginning(run)
  shift_of_funnel(run.prepared(), run.titration())
}

// No error can hide in the part that's nobody's slip. A drop is worth 0.0002 mol/L of hydrogen
// ions.
pub proof fn the_last_drop_costs_at_most_a_drop(attempt: Attempt) {
  spec run = attempt.run()
  claim 0 < attempt.debrief().last_drop().units * attempt.sample.acid().protons <= 20

  splits_at_its_beginning(run)
  titer_with_a_full_tip(run.prepared(), run.titration(), :burette_rinse, 5000)
}

// The two runs that the debrief plays side by side are the ones that the slip's cost comes from.
pub proof fn the_replays_show_the_cost(attempt: Attempt, slip: Slip) {
  spec (run, debrief) = (attempt.run(), attempt.debrief())

  require slip.is_handling()

  claim debrief.titer_with(slip).units == 5 * replay.keeping(run, slip).bench.titer()
  claim debrief.titer_without(slip).units == 5 * replay.without(run, slip).bench.titer()
}
