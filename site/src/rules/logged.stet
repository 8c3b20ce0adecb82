// The logbook's entries, of which the newest comes first.
import json { Json }
import ./finished_run { FinishedRun }

pub const runs_kept = 25

pub data Logged { number: Int, finished: FinishedRun }

// The field is still saved under its first name.
Logged is Json { finished as "attempt" }

// Reads each entry by itself, so that damage to one can't spread. A damaged entry is none, and so
// is the whole result if the text isn't a list.
fn read_entries(text: Str) -> List<Logged?>? {
  entries = try json.try_decode<List<json.RawJson>>(text)
  entries.map(entry => json.try_decode<Logged>(entry.text()))
}

pub fn readable_runs(text: Str) -> List<Logged>? {
  // This is the usual case, and it's by this read that stet checks changes to the saved type.
  if json.try_decode<List<Logged>>(text) is some(intact) { return intact }
  read_entries(text)?.filter_map(entry => entry)
}

pub fn count_damaged(text: Str) -> Int? { read_entries(text)?.count(entry => entry is none) }

pub fn add_run(edit runs: List<Logged>, finished: FinishedRun) -> Logged {
  claim result.finished == finished and runs.first() == result

  // The others stay, in their order, and only a full logbook loses its oldest.
  claim runs[1..] == (old runs)[..min(old runs.size, 24)]

  // The number is the one after the highest, wherever that is in the list.
  claim if old runs.is_empty() {
    result.number == 1
  } else if every other in old runs { other.number < Int.max_value() } {
    (every other in old runs { other.number < result.number })
      and any other in old runs { other.number + 1 == result.number }
  }

  highest = runs.map(logged => logged.number).max() else 0

  // Damage can leave a number that nothing follows. Sharing it is better than losing a run.
  logged = Logged { number: highest.checked_add(1) else highest, finished }
  runs.insert(0, logged)
  runs.truncate(runs_kept)
  logged
}
