import json { Json }
import ./debrief { Debrief }
import ./liquid { count_up }
import ./move { Move }
import ./outcome { Findings }
import ./report { Report }
import ./run { EarlierMoves, Run }
import ./sample { Sample }

// A run that has been handed in. Everything in its debrief is worked out again from this. `moves`
// are those of its last titration.
pub data FinishedRun {
  sample: Sample,
  earlier: EarlierMoves = [],
  moves: List<Move>,
  report: Report,
} where earlier.size == report.earlier.size and has_all_begun(sample, earlier, moves)

FinishedRun is Json

fn has_all_begun(sample: Sample, earlier: EarlierMoves, moves: [Move]) -> Bool {
  Run.played(sample, earlier, moves) is some(run) and run.last.bench.has_begun()
}

pub fn FinishedRun.new(run: Run, report: Report) -> FinishedRun {
  require run.last.bench.has_begun() and run.earlier.size == report.earlier.size
  claim result.run() == run and result.report == report

  FinishedRun { sample: run.sample, earlier: run.earlier_moves(), moves: run.last.moves, report }
}

pub fn FinishedRun.run(self) -> Run {
  claim result.sample == @sample and result.titrations().size == @report.row_count()
  claim every titration in result.titrations() { titration.bench.has_begun() }

  Run.played(@sample, @earlier, @moves) else never
}

pub fn FinishedRun.debrief(self) -> Debrief {
  claim result.sample == @sample and result.report == @report
  claim every at, titration in @run().titrations() { result.findings[at].are_of(titration) }

  // Every run that can be handed in has a debrief.
  claim never panics except [count_up]
  claim terminates

  titrations = @run().titrations()
  var findings = List<Findings>()
  for done, titration in titrations {
    invariant findings.size == done and every at in 0..done { findings[at].are_of(titrations[at]) }

    findings.push(Findings(titration))
  }

  Debrief { sample: @sample, findings, report: @report }
}
