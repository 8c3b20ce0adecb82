import ../rules/debrief { Findings }
import ../rules/move { Move }
import ../rules/report { Answer, Report }
import ../rules/run { Run }
import ../rules/runs { careful_preparation, drips, sample_102 }

fn said_of(slip: Slip, moves: [Move], answer: Answer = 0.0920) -> Text {
  run = Run(sample_102, moves)
  report = Report { first: 2.40, final: 25.40, answer }
  finding(slip, Debrief { findings: Findings(run), report }, run.bench)
}

test "the end point is described by how far off it was, and which way" {
  ready = careful_preparation()
  expect said_of(:end_point, ready + drips(460)) == "You stopped on the first lasting pink."
  expect said_of(:end_point, ready + drips(461))
    == "You stopped 1 drop past the first lasting pink."
  expect said_of(:end_point, ready + drips(400))
    == "You stopped 60 drops short of the first lasting pink."
  expect said_of(:end_point, ready.filter(move => move != :add_indicator) + drips(600))
    == "With no indicator, it could never turn pink."
}

test "rounding isn't called a mistake" {
  ready = careful_preparation()
  expect said_of(:arithmetic, ready) == "It's right for your own readings."
  expect said_of(:arithmetic, ready, answer: 0.09203)
    == "It's right for your own readings, to three figures."
  expect said_of(:arithmetic, ready, answer: 0.0921) == "Your own readings give 0.0920 mol/L."
}
