// The run in progress.
import widgets/toasts
import ./rules/move { Move }
import ./rules/run { Run }
import ./rules/sample { Sample }

pub var run = Run(random_sample())

pub fn random_sample() -> Sample { Sample { number: 100 + Random.below(900) } }

// Makes a move, or tells the student why it can't be made and returns false.
pub fn perform(move: Move) -> ignorable Bool {
  refusal = @run.attempt(move) else return true
  toasts.show(refusal.message)
  false
}
