import ./move { Move }
import ./runs { careful_preparation, careful_run, drips, run_of_345, sample_102, sloppy_run }

fn debrief_of(run: Run, report: Report) -> Debrief { Debrief { findings: Findings(run), report } }

test "a careful run gets full marks, and is out by half a drop" {
  debrief = debrief_of(careful_run(), Report { first: 2.40, final: 25.40, answer: 0.0920 })
  expect debrief.marks() == 10 and Slip.all.all(slip => debrief.cost(slip) == 0.0)
  expect debrief.error() == 0.0001 and debrief.last_drop() == 0.0001
}

test "each of ten slips has its own cost" {
  debrief = debrief_of(sloppy_run(), Report { first: 1.85, final: 26.85, answer: 0.1074 })
  expect Slip.all.map(slip => debrief.cost(slip).units)
    == [140, -80, 180, 160, -100, 120, 280, 60, 40, 740]
  expect debrief.marks() == 0 and debrief.error() == 0.0155
}

test "a misreading that's carried through correctly loses one mark" {
  debrief = debrief_of(careful_run(), Report { first: 3.60, final: 25.40, answer: 0.0872 })
  expect debrief.lost_marks() == [:first_reading]
}

test "the true concentration is marked wrong if it doesn't follow from the readings" {
  debrief = debrief_of(careful_run(), Report { first: 3.60, final: 25.40, answer: 0.0919 })
  expect debrief.lost_marks() == [:first_reading, :arithmetic]
}

test "one drop either side of the end point is forgiven, and two aren't" {
  drops = each(458..=462)
  run = Run(sample_102, careful_preparation() + drips(drops))
  debrief = debrief_of(run, Report { first: 2.40, final: 25.40, answer: 0.0920 })
  expect debrief.earns_mark(:end_point) == (459 <= drops <= 461)
}

test "indicator that was rinsed away doesn't count" {
  rinsed_away: List<Move> = [:add_indicator, :rinse(:flask, :water)]
  blind = run_of_345(drips(476))
  run = Run(blind.sample(), rinsed_away + blind.moves)
  expect debrief_of(run, Report { first: 2.00, final: 25.80, answer: 0.0952 }).lost_marks()
    == [:end_point]
}

test "with no indicator, a slip that cost anything at all is still explained first" {
  debrief =
    debrief_of(run_of_345(drips(476)), Report { first: 2.00, final: 25.80, answer: 0.09521 })
  expect debrief.lost_marks() == [:end_point] and debrief.opening_slip() == :arithmetic
}

test "a run that stops short is still charged for a funnel that was left in" {
  careful = run_of_345([Move.add_indicator] + drips(40))
  run = Run(careful.sample(), careful.moves.filter(move => move != :remove_funnel))
  debrief = debrief_of(run, Report { first: 2.00, final: 4.00, answer: 0.008 })
  expect debrief.cost(:funnel) == -0.0010 and debrief.cost(:end_point) == -0.0862
  expect debrief.marks() == 8
}
