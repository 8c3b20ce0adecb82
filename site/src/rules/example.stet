import ./finished_run { FinishedRun }
import ./move { Move }
import ./report { Report, Row }
import ./run { Run }
import ./sample { Sample }

// A typical first try, for the debrief to show until there's a real one.
pub fn example_run() -> FinishedRun {
  preparing: List<Move> = [:fill, :rinse(:pipette, :solution), :pipette_acid, :add_indicator]
  titrating = List.filled(480, Move.stream) + [:wash_down, :swirl] + List.filled(36, Move.drip)
  moves = preparing + [:begin] + titrating
  run = Run.played(Sample { number: 417 }, [moves]) else panic("one titration can always be played")
  row = Row { first: 2.40, final: 27.80, is_chosen: true }
  FinishedRun { run, report: Report { rows: [row], answer: 0.1016 } }
}
