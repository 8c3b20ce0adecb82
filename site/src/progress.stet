// Keeps an unfinished run through a reload. Each tab has its own.
import storage
import ./rules/saved { SavedUnfinishedRun }
import ./rules/unfinished_run { UnfinishedRun }

// This is saved at every drop, so the slot holds the saved shape, which needs no playing to read.
live slot = storage.slot<SavedUnfinishedRun?>("progress", none, area: :session, shows_notice: false)

// The notebook says this for as long as it's true, in place of a notice at every drop.
pub live has_failed = @slot.has_failed

pub fn save(unfinished: UnfinishedRun) { @slot.set(SavedUnfinishedRun(unfinished)) }

pub fn load() -> UnfinishedRun? { (try @slot.value).restored() }
