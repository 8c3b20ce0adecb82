// The shape in which runs are saved. It dates from when a run had just one titration, so the last
// titration's moves and readings stand apart from the `earlier` ones. No other module knows that.
import json { Json }
import ./entries { EarlierRows, Entries }
import ./finished_run { FinishedRun }
import ./mean { most_titrations }
import ./move { Move }
import ./report { Answer, Reading, Report, Row }
import ./run { Run }
import ./sample { Sample }
import ./sight { EyeHeight }
import ./step { Step }
import ./unfinished_run { UnfinishedRun }

type EarlierMoves = List<List<Move>> where it.size < most_titrations

fn earlier_moves(run: Run) -> EarlierMoves {
  run.titrations[..run.titrations.size - 1].map(titration => titration.moves)
}

// Saved text can be changed by hand, so moves that don't match their rows aren't trusted.
fn restore_run(sample: Sample, earlier: EarlierMoves, last: List<Move>, rows: EarlierRows) -> Run? {
  if earlier.size != rows.size { return none }
  Run.played(sample, earlier + [last])
}

type SavedReport {
  earlier: EarlierRows = [],
  first: Reading,
  final: Reading,
  is_chosen: Bool = true,
  answer: Answer,
  quote: Text? = none,
} where first < final and (is_chosen or earlier.any(row => row.is_chosen))

pub SavedReport is Json

fn SavedReport.new(report: Report) -> SavedReport {
  last = report.rows[report.rows.size - 1]
  SavedReport {
    earlier: report.rows[..report.rows.size - 1],
    first: last.first,
    final: last.final,
    is_chosen: last.is_chosen,
    answer: report.answer,
    quote: report.quote,
  }
}

fn SavedReport.restored(self) -> Report {
  last = Row { first: @first, final: @final, is_chosen: @is_chosen }
  Report { rows: @earlier + [last], answer: @answer, quote: @quote }
}

pub type SavedFinishedRun {
  sample: Sample,
  earlier: EarlierMoves = [],
  moves: List<Move>,
  report: SavedReport,
}

pub SavedFinishedRun is Json

pub fn SavedFinishedRun.new(finished: FinishedRun) -> SavedFinishedRun {
  SavedFinishedRun {
    sample: finished.run.sample,
    earlier: earlier_moves(finished.run),
    moves: finished.run.current().moves,
    report: SavedReport(finished.report),
  }
}

pub fn SavedFinishedRun.restored(self) -> FinishedRun? {
  run = try restore_run(@sample, @earlier, @moves, @report.earlier)
  if not run.current().bench.has_begun() { return none }
  FinishedRun { run, report: @report.restored() }
}

// What's handed in plays back as the same run, with the same report.
pub proof fn a_finished_run_comes_back(finished: FinishedRun) {
  claim SavedFinishedRun(finished).restored() == finished
}

pub type SavedUnfinishedRun {
  sample: Sample,
  earlier: EarlierMoves = [],
  moves: List<Move> = [],
  step: Step = :prepare,
  eye: EyeHeight = -3,
  entries: Entries = Entries {},
}

pub SavedUnfinishedRun is Json

pub fn SavedUnfinishedRun.new(unfinished: UnfinishedRun) -> SavedUnfinishedRun {
  SavedUnfinishedRun {
    sample: unfinished.run.sample,
    earlier: earlier_moves(unfinished.run),
    moves: unfinished.run.current().moves,
    step: unfinished.step,
    eye: unfinished.eye,
    entries: unfinished.entries,
  }
}

// A step that doesn't suit the moves isn't trusted either.
pub fn SavedUnfinishedRun.restored(self) -> UnfinishedRun? {
  run = try restore_run(@sample, @earlier, @moves, @entries.earlier)
  if run.current().bench.has_begun() == (@step is :prepare | :first_reading) { return none }
  UnfinishedRun { run, step: @step, eye: @eye, entries: @entries }
}
