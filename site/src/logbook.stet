// The runs that have been handed in, which are kept in the browser.
import storage
import ./rules/finished_run { FinishedRun }
import ./rules/logged { Logged, add_run, count_damaged, readable_runs }

live saved = storage.slot("logbook", List<Logged>(), from_text: readable_runs)

// This is another reading of the same text, and must never be saved to.
live damage = storage.slot("logbook", 0, from_text: count_damaged)

// The newest comes first.
pub live runs = @saved.value

pub live damaged_entries = @damage.value
pub live is_unreadable = @saved.is_unreadable

// This is a copy, so the debrief stays put if a save fails or another tab hands in a run.
var opened: Logged? = none

pub live under_review: Logged? = if @opened is none { @runs.first() } else { @opened }

pub fn record(finished: FinishedRun) {
  @opened = @saved.change(runs => add_run(edit runs, finished))
}

// This goes by the position in `runs`, since damage can leave two of them with the same number.
pub fn open(position: Int) { @opened = @runs.get(position) }
