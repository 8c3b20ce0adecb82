import json { Json }
import ./debrief { Debrief, Findings }
import ./liquid { count_up }
import ./move { Move }
import ./report { Report }
import ./run { Run }
import ./sample { Sample }

// A run that has been handed in. Everything in its debrief is worked out again from this.
pub data Attempt { sample: Sample, moves: List<Move>, report: Report }
  where Run(sample, moves).bench.has_begun()

Attempt is Json

pub fn Attempt.new(run: Run, report: Report) -> Attempt {
  require run.bench.has_begun()
  claim result.run() == run and result.report == report

  Attempt { sample: run.sample(), moves: run.moves, report }
}

pub fn Attempt.run(self) -> Run { Run(@sample, @moves) }

pub fn Attempt.debrief(self) -> Debrief {
  claim result.findings == Findings(@run()) and result.report == @report

  // Every run that can be handed in has a debrief.
  claim never panics except [count_up]
  claim terminates

  Debrief { findings: Findings(@run()), report: @report }
}
