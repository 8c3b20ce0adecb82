import ./entries { Entries }
import ./run { Run }
import ./sight { EyeHeight }
import ./step { Step }

// A run that hasn't been handed in, and how far the student has got with it.
pub data UnfinishedRun {
  run: Run,
  step: Step = :prepare,
  // The top of a burette is above most people's heads.
  eye: EyeHeight = -3,
  entries: Entries = Entries {},
}
