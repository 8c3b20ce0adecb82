import ./finished_run { FinishedRun }
import ./move { Move }
import ./report { Report }
import ./sample { Sample }

// A typical first try, for the debrief to show until there's a real one.
pub fn example_run() -> FinishedRun {
  preparing: List<Move> = [:fill, :rinse(:pipette, :solution), :pipette_acid, :add_indicator]
  titrating = List.filled(480, Move.stream) + [:wash_down, :swirl] + List.filled(36, Move.drip)
  FinishedRun {
    sample: Sample { number: 417 },
    moves: preparing + [:begin] + titrating,
    report: Report { first: 2.40, final: 27.80, answer: 0.1016 },
  }
}
