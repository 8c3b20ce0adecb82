// The debrief's screen.
import ../logbook
import ../navigation
import ../rules/attempt { Attempt }
import ../rules/debrief { Debrief }
import ../rules/example { example_attempt }
import ../rules/slip { Slip }
import ./figures { molarity, percent, quoted_answer }
import ./ledger { Ledger }
import ./player { Player }
import ./waterfall { Waterfall }
import ./words { lesson }
import ./written { ReadingReview, Working }

pub view Review() {
  // This is read just once, so that another tab can't change the debrief while it's open.
  var opened = logbook.under_review

  if @opened is some(logged) {
    <AttemptReview title="Run {logged.number}" attempt={logged.attempt}/>
  } else {
    <p class="alert">
      "This is an example. Hand in a run at the bench, and your own debrief will be here."
    </p>
    <AttemptReview title="Example" attempt={example_attempt()}/>
  }
}

fn verdict(debrief: Debrief) -> Text {
  if debrief.error() == 0.0 { return "Your answer was exactly right" }
  "Your answer was {percent(debrief.error(), debrief.truth())} too {if debrief.error() > 0.0 { "high" } else { "low" }}"
}

view AttemptReview(title: Str, attempt: Attempt) {
  live run = attempt.series().last
  live benches = @run.drop_by_drop()
  live summary = attempt.debrief()
  var chosen: Slip? = none
  live shown = @chosen else @summary.opening_slip()

  fn choose(slip: Slip) {
    @chosen = slip
    Window.scroll_into_view("slip")
  }

  <header>
    <div>
      <p class="muted subject">
        "{title} · Sample {attempt.sample.number}, {attempt.sample.acid().title}"
      </p>
      <h2 id="verdict" tabindex="-1">{verdict(@summary)}</h2>
    </div>
    <dl class="figures">
      <div>
        <dt>"Your answer"</dt><dd>"{quoted_answer(attempt.report)} " <small>"mol/L"</small></dd>
      </div>
      <div><dt>"The truth"</dt><dd>"{molarity(@summary.truth())} " <small>"mol/L"</small></dd></div>
      <div><dt>"Marks"</dt><dd>"{@summary.marks()} " <small>"of {Slip.all.size}"</small></dd></div>
    </dl>
    <button class="primary" on.click={navigation.show(:bench)}>"Back to the bench"</button>
  </header>
  <div class="halves">
    <Waterfall debrief={@summary} benches={@benches} chosen={@shown} on.choose={choose(value)}/>
    <section id="slip" class="slip">
      <h3>{@shown.title}</h3>
      <p>{lesson(@shown)}</p>
      match @shown {
        :first_reading => <ReadingReview bench={@benches[0]} written={attempt.report.first}/>
        :final_reading => <ReadingReview bench={@run.bench} written={attempt.report.final}/>
        :arithmetic => <Working debrief={@summary}/>
        else => <Player key={@shown.name} run={@run} slip={@shown}/>
      }
    </section>
  </div>
  <Ledger glass={@run.bench.glass}/>
}
