import ../rules/debrief { Findings }
import ../rules/move { Move }
import ../rules/report { Answer, Report }
import ../rules/run { Run }
import ../rules/runs { careful_preparation, drips, sample_102, streams }

fn said_of(slip: Slip, moves: [Move], answer: Answer = 0.0920) -> Text {
  run = Run(sample_102, moves)
  report = Report { first: 2.40, final: 25.40, answer }
  finding(slip, Debrief { findings: Findings(run), report }, run.bench)
}

test "the end point is described by how far off it was, and which way" {
  ready = careful_preparation()
  expect said_of(:end_point, ready + drips(460)) == "You stopped on the first lasting pink."
  expect said_of(:end_point, ready + drips(461))
    == "You stopped 1 drop past the first lasting pink."
  expect said_of(:end_point, ready + drips(400))
    == "You stopped 60 drops short of the first lasting pink."
  expect said_of(:end_point, ready.filter(move => move != :add_indicator) + drips(600))
    == "With no indicator, it could never turn pink."
}

test "rounding isn't called a mistake" {
  ready = careful_preparation()
  expect said_of(:arithmetic, ready) == "It's right for your own readings."
  expect said_of(:arithmetic, ready, answer: 0.09203)
    == "It's right for your own readings, to three figures."
  expect said_of(:arithmetic, ready, answer: 0.0921) == "Your own readings give 0.0920 mol/L."
}

fn prepared_without(left_out: Move) -> List<Move> {
  careful_preparation().filter(move => move != left_out)
}

test "a trace of rinse water is owned up to, though it cost nothing" {
  refilled = [Move.fill] + streams(960) + prepared_without(:rinse(:burette, :solution))
  expect said_of(:burette_rinse, refilled) == "A trace of water got in, but cost nothing."
  first_measure: List<Move> = [:pipette_acid, :rinse(:flask, :water)]
  remeasured = first_measure + prepared_without(:rinse(:pipette, :solution))
  expect said_of(:pipette_rinse, remeasured) == "A trace of water got in, but cost nothing."
}

test "someone who added the indicator too late isn't told that they ran past a pink" {
  expect said_of(:end_point, prepared_without(:add_indicator) + drips(600) + [:add_indicator])
    == "The indicator came too late. You were 140 drops over."
}

test "a wet funnel doesn't change how many drops were still to go" {
  expect said_of(:end_point, prepared_without(:remove_funnel) + drips(40))
    == "You stopped 420 drops short of the first lasting pink."
}
