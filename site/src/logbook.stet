// The runs that have been handed in, which are kept in the browser.
import json { Json }
import storage
import ./rules/attempt { Attempt }

pub const runs_kept = 30

pub data Logged { number: Int, attempt: Attempt }
Logged is Json

live saved = storage.slot("logbook", List<Logged>())

// The newest comes first.
pub live runs = @saved.value

pub fn record(attempt: Attempt) {
  @saved.change(runs => {
    runs.insert(0, Logged { number: (runs.first()?.number else 0) + 1, attempt })
    runs.truncate(runs_kept)
  })
}
