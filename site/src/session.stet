// The run in progress.
import router
import widgets/toasts
import ./flow { Flow }
import ./logbook
import ./navigation
import ./progress
import ./rules/entries { Entries, Problem }
import ./rules/finished_run { FinishedRun }
import ./rules/move { Move }
import ./rules/report { Row }
import ./rules/run { Run }
import ./rules/sample { Sample }
import ./rules/sight { EyeHeight }
import ./rules/step { Step }
import ./rules/unfinished_run { UnfinishedRun }

const drops_per_eye_step = 100

var on_arrival = progress.load() else UnfinishedRun { run: Run(random_sample()) }

pub var run = @on_arrival.run
pub live titration = @run.current()
pub var step = @on_arrival.step
pub var eye: EyeHeight = @on_arrival.eye
pub var entries = @on_arrival.entries
pub var problem: Problem? = none
pub var flow = Flow.closed

// Only a titration that has begun can be handed in, and the level can't move while it's being read.
tested claim @run.current().bench.has_begun() == (@step is :titrate | :final_reading | :calculate)
tested claim @flow == :closed or @step is :prepare | :titrate
tested claim @entries.earlier.size == @run.titrations.size - 1

pub live is_repeat = @run.titrations.size > 1
pub live has_unfinished_work = @is_repeat or not @titration.moves.is_empty()

// This is the row of the titration in hand, once it's over and both its readings are valid.
live last_row: Row? = if @step is :final_reading | :calculate { @entries.valid_row() } else { none }

pub live results = if @last_row is some(row) { @entries.earlier + [row] } else { @entries.earlier }
pub live can_repeat = @last_row is not none and @run.can_repeat()

// At any other step, a drop would make a reading wrong after it had been rightly taken.
pub live can_use_tap = @step is :prepare | :titrate

task keep_progress {
  restart on @run, @step, @eye, @entries

  progress.save(UnfinishedRun { run: @run, step: @step, eye: @eye, entries: @entries })
}

// A run outlasts a reload but not its tab. Preparing the first titration is quick to do again.
task ask_before_leaving {
  run while @is_repeat or @titration.bench.has_begun()

  await router.ask_before_leaving("Leave, and lose the run that you're in the middle of?")
}

pub fn start(sample: Sample) {
  close_tap()
  fresh = UnfinishedRun { run: Run(sample) }
  (@run, @step, @eye, @entries) = (fresh.run, fresh.step, fresh.eye, fresh.entries)
  @problem = none
}

fn go_to(next: Step) {
  close_tap()
  (@step, @problem) = (next, none)
  Window.focus("step-heading")
  Window.scroll("html", 0, 0)
}

pub fn finish_preparing() {
  refusal = @titration.bench.refusal(:begin) else return go_to(:first_reading)
  toasts.show(refusal.message)
}

pub fn return_to_preparing() { go_to(:prepare) }

pub fn begin_titration() {
  _ = @entries.first_reading() catch found { return point_out(found) }
  if perform(:begin) { go_to(:titrate) }
}

pub fn look_at_final_level() { go_to(:final_reading) }

pub fn return_to_titrating() { go_to(:titrate) }

pub fn begin_calculation() {
  _ = @entries.final_reading() catch found { return point_out(found) }
  go_to(:calculate)
}

pub fn titrate_again() {
  row = @entries.row() catch found { return point_out(found) }
  @run.repeat()
  @entries = Entries { earlier: @entries.earlier + [row], is_chosen: false }
  go_to(:prepare)
}

pub fn hand_in() {
  report = @entries.report() catch found { return point_out(found) }
  logbook.record(FinishedRun { run: @run, report })
  start(@run.sample)
  navigation.show_debrief()
}

fn point_out(found: Problem) { @problem = found }

pub fn write_first(text: Str) { (@entries.first, @problem) = (text, none) }

pub fn write_final(text: Str) { (@entries.final, @problem) = (text, none) }

pub fn write_answer(text: Str) { (@entries.answer, @problem) = (text, none) }

pub fn choose_titer(at: Int, is_chosen: Bool) {
  @entries.choose(at, is_chosen)
  @problem = none
}

pub fn move_eye(height: EyeHeight) { @eye = height }

pub fn random_sample() -> Sample { Sample { number: 100 + Random.below(900) } }

// Makes a move, or tells the student why it can't be made and returns false.
pub fn perform(move: Move) -> ignorable Bool {
  (level_before, titer_before) = (@titration.bench.level(), @titration.bench.titer())
  if @run.try_move(move) is some(refusal) {
    toasts.show(refusal.message)
    return false
  }

  // Someone who went back and moved the meniscus has to take that reading again.
  if @titration.bench.level() != level_before {
    first: Text = if @titration.bench.has_begun() { @entries.first } else { "" }
    @entries = Entries { ..@entries, first, final: "", is_chosen: false, answer: "" }
  }

  // The falling meniscus leaves the eye above it.
  if @titration.bench.titer() / drops_per_eye_step > titer_before / drops_per_eye_step {
    @eye = min(@eye + 1, 3)
  }

  true
}

// The mixing is instant, and the wait is just for the flask to be seen moving.
pub action swirl() {
  restart if running

  perform(:swirl)
  await sleep(800ms)
}

pub fn close_tap() { @flow = :closed }

pub fn toggle_tap(wanted: Flow) {
  if not @can_use_tap { return }
  @flow = if @flow == wanted { :closed } else { wanted }
}

pub fn add_one_drop() {
  close_tap()
  perform(:drip)
}

task run_tap {
  run while @flow != :closed

  var drops_due = 0.0
  var last_frame = await Window.next_frame()
  loop {
    now = await Window.next_frame()

    // A hidden tab gets no frames, and limiting the gap keeps the burette from emptying meanwhile.
    drops_due += @flow.drops_a_second * min(now - last_frame, 100.0) / 1000.0
    last_frame = now
    while drops_due >= 1.0 and @flow != :closed {
      drops_due -= 1.0
      if not perform(@flow.move) { close_tap() }
    }
  }
}
