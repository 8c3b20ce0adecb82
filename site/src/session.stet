// The run in progress.
import widgets/toasts
import ./flow { Flow }
import ./rules/move { Move }
import ./rules/run { Run }
import ./rules/sample { Sample }

pub var run = Run(random_sample())
pub var flow = Flow.closed

pub live has_unfinished_work = not @run.moves.is_empty()

pub fn start(sample: Sample) {
  close_tap()
  @run = Run(sample)
}

pub fn random_sample() -> Sample { Sample { number: 100 + Random.below(900) } }

// Makes a move, or tells the student why it can't be made and returns false.
pub fn perform(move: Move) -> ignorable Bool {
  refusal = @run.attempt(move) else return true
  toasts.show(refusal.message)
  false
}

pub fn close_tap() { @flow = :closed }

pub fn toggle_tap(wanted: Flow) {
  @flow = if @flow == wanted { :closed } else { wanted }
}

pub fn add_one_drop() {
  close_tap()
  perform(:drip)
}

task run_tap {
  run while @flow != :closed

  var drops_due = 0.0
  var last_frame = await Window.next_frame()
  loop {
    now = await Window.next_frame()

    // A hidden tab gets no frames, and limiting the gap keeps the burette from emptying meanwhile.
    drops_due += @flow.drops_a_second * min(now - last_frame, 100.0) / 1000.0
    last_frame = now
    while drops_due >= 1.0 and @flow != :closed {
      drops_due -= 1.0
      if not perform(@flow.move) { close_tap() }
    }
  }
}
