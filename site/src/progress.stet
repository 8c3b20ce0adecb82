// Keeps an unfinished run through a reload. Each tab has its own.
import json { Json }
import storage
import ./rules/entries { Entries }
import ./rules/move { Move }
import ./rules/run { EarlierMoves, Run }
import ./rules/sample { Sample }
import ./rules/sight { EyeHeight }
import ./step { Step }

pub data Progress {
  sample: Sample,
  earlier: EarlierMoves = [],
  moves: List<Move> = [],
  step: Step = :prepare,
  // The top of a burette is above most people's heads.
  eye: EyeHeight = -3,
  entries: Entries = Entries {},
}

Progress is Json

live saved = storage.slot<Progress?>("progress", none, area: :session, shows_notice: false)

// The notebook says this for as long as it's true, in place of a notice at every drop.
pub live has_failed = @saved.has_failed

pub fn save(take progress: Progress) { @saved.set(progress) }

// Saved text can be changed by hand, so a step or a table that doesn't suit its moves isn't
// trusted.
pub fn load() -> Progress? {
  found = try @saved.value
  if found.earlier.size != found.entries.earlier.size { return none }
  run = try Run.played(found.sample, found.earlier, found.moves)
  has_begun = run.last.bench.has_begun()
  if has_begun == (found.step is :prepare | :first_reading) { none } else { found }
}
