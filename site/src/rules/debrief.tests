import ./agreement { titers_agree }
import ./fixtures {
  careful_preparation, careful_repeat, careful_run, careful_titration, drips, finished_alone,
  one_row, rightly_read, run_of, sample_102, sample_345, sloppy_titration, unrinsed_run,
}
import ./move { Move }
import ./report { Answer }
import ./run { Run }
import ./titration { Titration }

fn debrief_of(titration: Titration, report: Report) -> Debrief {
  finished_alone(titration, report).debrief()
}

test "one careful titration keeps every slip's mark, and is out by half a drop" {
  titration = careful_titration(sample_102, drips(460))
  debrief = debrief_of(titration, one_row(2.40, 25.40, 0.0920))
  expect debrief.marks() == 10 and Slip.all.all(slip => debrief.cost(slip) == 0.0)
  expect debrief.error() == 0.0001 and debrief.last_drop() == 0.0001
}

test "each of ten slips has its own cost" {
  debrief = debrief_of(sloppy_titration(), one_row(1.85, 26.85, 0.1074))
  expect Slip.all.map(slip => debrief.cost(slip).units)
    == [140, -80, 180, 160, -100, 120, 280, 60, 40, 740]
  expect debrief.marks() == 0 and debrief.error() == 0.0155
}

test "a misreading that's carried through correctly loses one mark" {
  titration = careful_titration(sample_102, drips(460))
  debrief = debrief_of(titration, one_row(3.60, 25.40, 0.0872))
  expect debrief.lost_marks() == ["First reading", "Agreement"]
}

test "the true concentration is marked wrong if it doesn't follow from the readings" {
  titration = careful_titration(sample_102, drips(460))
  debrief = debrief_of(titration, one_row(3.60, 25.40, 0.0919))
  expect debrief.lost_marks() == ["First reading", "Arithmetic", "Agreement"]
}

test "one drop either side of the end point is forgiven, and two aren't" {
  drops = each(458..=462)
  titration = careful_titration(sample_102, drips(drops))
  debrief = debrief_of(titration, one_row(2.40, 25.40, 0.0920))
  expect debrief.earns_mark(:end_point) == (459 <= drops <= 461)
}

test "indicator that was rinsed away doesn't count" {
  rinsed_away: List<Move> = [:add_indicator, :rinse(:flask, :water)]
  blind = careful_preparation(sample_345, forgetting: :add_indicator)
  titration = Titration(sample_345, rinsed_away + blind + drips(476))
  expect debrief_of(titration, one_row(2.00, 25.80, 0.0952)).lost_marks()
    == ["End point", "Agreement"]
}

test "with no indicator, a slip that cost anything at all is still explained first" {
  blind = careful_titration(sample_345, drips(476), forgetting: :add_indicator)
  debrief = debrief_of(blind, one_row(2.00, 25.80, 0.09521))
  expect debrief.lost_marks() == ["End point", "Agreement"]
    and debrief.opening_slip() == :arithmetic
}

test "a titration that stops short is still charged for a funnel that was left in" {
  titration = careful_titration(sample_345, drips(40), forgetting: :remove_funnel)
  debrief = debrief_of(titration, one_row(2.00, 4.00, 0.008))
  expect debrief.cost(:funnel) == -0.0010 and debrief.cost(:end_point) == -0.0862
  expect debrief.marks() == 8
}

fn choosing(run: Run, chosen: [Int], answer: Answer) -> Debrief {
  rightly_read(run, chosen, answer).debrief()
}

// The costs that aren't zero, beginning with the last drop's.
fn costs(debrief: Debrief) -> Text {
  costly = Slip.all.filter(slip => debrief.cost(slip) != 0.0)
  "{debrief.last_drop()}" + costly.map(slip => ", {slip.name} {debrief.cost(slip)}").join("")
}

test "a rough titration that's left out costs nothing, however it was read" {
  debrief = choosing(careful_run([490, 476, 477]), [2, 3], 0.0953)
  expect costs(debrief) == "0.00020, end_point 0.00010" and debrief.marks() == 11
  expect debrief.outcome(0).titer_shift(:end_point) == 0.70

  var misread = copy debrief
  misread.report.rows[0].final = 30.00
  expect costs(misread) == costs(debrief) and misread.marks() == 11
}

test "a rough titer in the mean is the end point's fault if it's chosen, and else the arithmetic's" {
  run = careful_run([490, 476, 477])
  (all, two) = (choosing(run, [1, 2, 3], 0.0962), choosing(run, [2, 3], 0.0962))
  expect costs(all) == "0.00020, end_point 0.00100"
    and all.lost_marks() == ["End point", "Agreement"]
  expect costs(two) == "0.00020, end_point 0.00010, arithmetic 0.00090"
  expect two.lost_marks() == ["Arithmetic"]
}

test "a misreading that's carried through a mean loses one mark" {
  var debrief = choosing(careful_run([490, 476, 477]), [2, 3], 0.0973)
  debrief.report.rows[2].final = 25.90
  expect costs(debrief) == "0.00020, end_point 0.00010, final_reading 0.00200"
  expect debrief.lost_marks() == ["Final reading"] and not titers_agree(debrief.report)

  debrief.report.rows[2].final = 24.92
  for (units, marks) in [(9520, 10), (9530, 11), (9540, 11), (9550, 10)] {
    debrief.report.answer = Molarity.units(units)
    expect debrief.marks() == marks
  }
}

test "the burette's water lingers through the repeats, while the pipette's and the air are gone" {
  unrinsed: List<Move> = [:fill, :remove_funnel, :pipette_acid, :add_indicator, :begin]
  run = run_of(sample_345, [
    unrinsed + drips(486),
    careful_repeat + drips(479),
    careful_repeat + drips(478),
  ])
  debrief = choosing(run, [2, 3], 0.0957)
  expect [0, 1, 2].map(
    at => Slip.all.map(slip => "{debrief.outcome(at).titer_shift(slip).units}").join(" ")
  ) == ["35 -25 0 40 0 0 0 0 0 0", "15 0 0 0 0 0 0 0 0 0", "10 0 0 0 0 0 0 0 0 0"]
  expect costs(debrief) == "0.00020, burette_rinse 0.00050" and debrief.marks() == 10
  expect titers_agree(debrief.report)
}

test "a leftover film loses the flask rinse's mark, and its indicator isn't enough" {
  debrief = choosing(unrinsed_run(), [2], 0.0944)
  expect costs(debrief) == "0.00020, flask_rinse -0.00080"
    and debrief.lost_marks() == ["Flask rinse", "End point", "Agreement"]
}

test "end points that cancel still lose their mark, and are explained first" {
  debrief = choosing(careful_run([480, 472]), [1, 2], 0.0952)
  expect costs(debrief) == "0.00020" and debrief.lost_marks() == ["End point", "Agreement"]
  expect debrief.opening_slip() == :end_point and not titers_agree(debrief.report)
}

test "costs that are thirds still add up" {
  debrief = choosing(careful_run([476, 476, 478]), [1, 2, 3], 0.0953)
  expect costs(debrief) == "0.00020, end_point 0.00013, arithmetic -0.00003"
  expect debrief.error() == 0.0003 and debrief.lost_marks() == ["End point"]
  expect titers_agree(debrief.report)
}
