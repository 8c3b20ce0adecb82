// Lemmas that carry what's known of each titration over to the mean of the chosen ones.
part of blame

proof fn chosen_outcomes_are_unmoved(debrief: Debrief, runs: [Run], slip: Slip) {
  spec (all, rows) = (debrief.outcomes(), debrief.report.rows())

  require is_debrief_of(debrief, runs)
  require every at, row in rows {
    if row.is_chosen { not was_made(runs[at], row, slip) }
  }

  claim every outcome in debrief.chosen() { outcome.titer_shift(slip) == 0.0 }
  claim (every outcome in debrief.chosen() { outcome.findings.has_indicator })
    == every at, row in rows {
      if row.is_chosen { runs[at].bench.has_indicator() }
    }

  prove every at in 0..runs.size {
    all[at] == Outcome { findings: debrief.findings[at], row: rows[at] }
  }

  prove every at in 0..runs.size {
    all[at].findings.has_indicator == runs[at].bench.has_indicator()
  }

  prove every at in 0..runs.size {
    if rows[at].is_chosen { all[at].titer_shift(slip) == 0.0 }
  } by {
    if rows[at].is_chosen { a_slip_not_made_moves_no_titer(runs[at], all[at], slip) }
  }
}

spec fn perfect_titer(sample: Sample) -> Int { sample.acid_per_drop() / 10 + 1 }

proof fn has_a_perfect_replay(run: Run, findings: Findings) {
  require findings.are_of(run)
  claim findings.replayed_titers[0] == perfect_titer(run.sample())

  splits_at_its_beginning(run)
  titer_with_a_full_tip(run.prepared(), run.titrating_moves(), :burette_rinse, 5000)
}

proof fn perfect_titers_pass_neutral_by_a_drop(debrief: Debrief, runs: [Run]) {
  require is_debrief_of(debrief, runs)
  claim 0 < debrief.last_drop().units * debrief.sample.acid().protons <= 20

  drops = perfect_titer(debrief.sample)
  prove every at in 0..runs.size { debrief.findings[at].replayed_titers[0] == drops } by {
    has_a_perfect_replay(runs[at], debrief.findings[at])
  }

  prove every outcome in debrief.outcomes() { outcome.findings.replayed_titers[0] == drops }
  sum_bounds(
    debrief.chosen(),
    outcome => outcome.titer_without(:burette_rinse).units,
    5 * drops,
    5 * drops,
  )
}
