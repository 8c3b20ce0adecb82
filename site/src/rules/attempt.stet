import json { Json }
import ./debrief { Debrief, Findings }
import ./move { Move }
import ./report { Report }
import ./run { Run }
import ./sample { Sample }

// A run that has been handed in. Everything in its debrief is worked out again from this.
pub data Attempt { sample: Sample, moves: List<Move>, report: Report }
  where Run(sample, moves).bench.has_begun()

Attempt is Json

pub fn Attempt.run(self) -> Run { Run(@sample, @moves) }

pub fn Attempt.debrief(self) -> Debrief { Debrief { findings: Findings(@run()), report: @report } }
