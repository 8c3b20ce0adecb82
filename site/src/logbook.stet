// The runs that have been handed in, which are kept in the browser.
import json { Json }
import storage
import ./rules/attempt { Attempt }

pub const runs_kept = 25

pub data Logged { number: Int, attempt: Attempt }
Logged is Json

live saved = storage.slot("logbook", List<Logged>())

// The newest comes first.
pub live runs = @saved.value

// This is a copy, so the debrief stays put if a save fails or another tab hands in a run.
var opened: Logged? = none

pub live under_review: Logged? = if @opened is none { @runs.first() } else { @opened }

pub fn record(attempt: Attempt) {
  @opened = @saved.change(runs => {
    logged = Logged { number: (runs.first()?.number else 0) + 1, attempt }
    runs.insert(0, logged)
    runs.truncate(runs_kept)
    logged
  })
}

pub fn open(number: Int) {
  @opened = @runs.first_where(logged => logged.number == number)
}
