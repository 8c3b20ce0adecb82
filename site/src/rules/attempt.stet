import json { Json }
import ./debrief { Debrief }
import ./liquid { count_up }
import ./move { Move }
import ./report { Report }
import ./sample { Sample }
import ./series { EarlierMoves, Series }
import ./titration { Findings }

// A run that has been handed in. Everything in its debrief is worked out again from this. `moves`
// are those of its last titration.
pub data Attempt { sample: Sample, earlier: EarlierMoves = [], moves: List<Move>, report: Report }
  where earlier.size == report.earlier.size and has_all_begun(sample, earlier, moves)

Attempt is Json

fn has_all_begun(sample: Sample, earlier: EarlierMoves, moves: [Move]) -> Bool {
  Series.played(sample, earlier, moves) is some(series) and series.last.bench.has_begun()
}

pub fn Attempt.new(series: Series, report: Report) -> Attempt {
  require series.last.bench.has_begun() and series.earlier.size == report.earlier.size
  claim result.series() == series and result.report == report

  Attempt {
    sample: series.sample,
    earlier: series.earlier_moves(),
    moves: series.last.moves,
    report,
  }
}

pub fn Attempt.series(self) -> Series { Series.played(@sample, @earlier, @moves) else never }

pub fn Attempt.debrief(self) -> Debrief {
  claim result.sample == @sample and result.report == @report
  claim every at, run in @series().runs() {
    run.bench.has_begun() and result.findings[at] == Findings(run)
  }

  // Every run that can be handed in has a debrief.
  claim never panics except [count_up]
  claim terminates

  Debrief { sample: @sample, findings: @series().runs().map(run => Findings(run)), report: @report }
}
