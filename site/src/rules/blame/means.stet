// Lemmas that carry what's known of each titration over to the mean of the chosen ones.
part of blame

proof fn chosen_outcomes_are_unmoved(debrief: Debrief, titrations: [Titration], slip: Slip) {
  spec (all, rows) = (debrief.outcomes(), debrief.report.rows)

  require is_debrief_of(debrief, titrations)
  require every at, row in rows {
    if row.is_chosen { not was_made(titrations[at], row, slip) }
  }

  claim every outcome in debrief.chosen() { outcome.titer_shift(slip) == 0.0 }
  claim (every outcome in debrief.chosen() { outcome.findings.has_indicator })
    == every at, row in rows {
      if row.is_chosen { titrations[at].bench.has_indicator() }
    }

  prove every at in 0..titrations.size {
    all[at] == Outcome { findings: debrief.findings[at], row: rows[at] }
  }

  prove every at in 0..titrations.size {
    all[at].findings.has_indicator == titrations[at].bench.has_indicator()
  }

  prove every at in 0..titrations.size {
    if rows[at].is_chosen { all[at].titer_shift(slip) == 0.0 }
  } by {
    if rows[at].is_chosen {
      a_slip_not_made_moves_no_titer(titrations[at], all[at], slip)
    }
  }
}

spec fn perfect_titer(sample: Sample) -> Int { sample.acid_per_drop() / 10 + 1 }

proof fn has_a_perfect_replay(titration: Titration, findings: Findings) {
  require findings.are_of(titration)
  claim findings.replayed_titers[0] == perfect_titer(titration.sample())

  splits_at_its_beginning(titration)
  titer_with_a_full_tip(titration.prepared(), titration.titrating_moves(), :burette_rinse, 5000)
}

proof fn perfect_titers_pass_neutral_by_a_drop(debrief: Debrief, titrations: [Titration]) {
  require is_debrief_of(debrief, titrations)
  claim 0 < debrief.last_drop().units * debrief.sample.acid().protons <= 20

  drops = perfect_titer(debrief.sample)
  prove every at in 0..titrations.size { debrief.findings[at].replayed_titers[0] == drops } by {
    has_a_perfect_replay(titrations[at], debrief.findings[at])
  }

  prove every outcome in debrief.outcomes() { outcome.findings.replayed_titers[0] == drops }
  sum_bounds(
    debrief.chosen(),
    outcome => outcome.titer_without(:burette_rinse).units,
    5 * drops,
    5 * drops,
  )
}
