import json { Json }
import ./debrief { Debrief }
import ./liquid { count_up }
import ./move { Move }
import ./outcome { Findings }
import ./report { Report }
import ./sample { Sample }
import ./series { EarlierMoves, Series }

// A run that has been handed in. Everything in its debrief is worked out again from this. `moves`
// are those of its last titration.
pub data Attempt { sample: Sample, earlier: EarlierMoves = [], moves: List<Move>, report: Report }
  where earlier.size == report.earlier.size and has_all_begun(sample, earlier, moves)

Attempt is Json

fn has_all_begun(sample: Sample, earlier: EarlierMoves, moves: [Move]) -> Bool {
  Series.played(sample, earlier, moves) is some(series) and series.last.bench.has_begun()
}

pub fn Attempt.new(series: Series, report: Report) -> Attempt {
  require series.last.bench.has_begun() and series.earlier.size == report.earlier.size
  claim result.series() == series and result.report == report

  Attempt {
    sample: series.sample,
    earlier: series.earlier_moves(),
    moves: series.last.moves,
    report,
  }
}

pub fn Attempt.series(self) -> Series {
  claim result.sample == @sample and result.runs().size == @report.row_count()
  claim every run in result.runs() { run.bench.has_begun() }

  Series.played(@sample, @earlier, @moves) else never
}

pub fn Attempt.debrief(self) -> Debrief {
  claim result.sample == @sample and result.report == @report
  claim every at, run in @series().runs() { result.findings[at].are_of(run) }

  // Every run that can be handed in has a debrief.
  claim never panics except [count_up]
  claim terminates

  runs = @series().runs()
  var findings = List<Findings>()
  for done, run in runs {
    invariant findings.size == done and every at in 0..done { findings[at].are_of(runs[at]) }

    findings.push(Findings(run))
  }

  Debrief { sample: @sample, findings, report: @report }
}
