// The debrief's screen.
import ../logbook
import ../navigation
import ../rules/attempt { Attempt }
import ../rules/debrief { Debrief, full_marks }
import ../rules/example { example_attempt }
import ../rules/report { widest_agreement }
import ../rules/slip { Slip }
import ./figures { molarity, percent, quoted_answer }
import ./ledger { Ledger }
import ./player { Player }
import ./titrations { Shifts, TitrationList }
import ./waterfall { Waterfall }
import ./words { agreement, lesson }
import ./written { ReadingReview, Working }

pub view Review() {
  // This is read just once, so that another tab can't change the debrief while it's open.
  var opened = logbook.under_review

  if @opened is some(logged) {
    <AttemptReview title="Run {logged.number}" attempt={logged.attempt}/>
  } else {
    <p class="alert">
      "This is an example. Hand in a run at the bench, and your own debrief will be here."
    </p>
    <AttemptReview title="Example" attempt={example_attempt()}/>
  }
}

fn verdict(debrief: Debrief) -> Text {
  if debrief.error() == 0.0 { return "Your answer was exactly right" }
  "Your answer was {percent(debrief.error(), debrief.truth())} too {if debrief.error() > 0.0 { "high" } else { "low" }}"
}

view AttemptReview(title: Str, attempt: Attempt) {
  live runs = attempt.series().runs()
  live benches = @runs.map(run => run.drop_by_drop())
  live summary = attempt.debrief()
  var chosen: Slip? = none
  live shown = @chosen else @summary.opening_slip()

  // This is the position of a titration that's being looked at by itself.
  var opened: Int? = none
  live at = @opened else @summary.worst_titration(@shown)
  live row = @summary.outcome(@at).row

  fn open(position: Int?) {
    @opened = position

    // The arithmetic belongs to no one titration.
    if position is not none and @shown == :arithmetic { @chosen = :end_point }
    Window.focus("breakdown-heading")
    Window.scroll_into_view("breakdown")
  }

  fn choose(slip: Slip) {
    @chosen = slip
    Window.scroll_into_view("slip")
  }

  <header>
    <div>
      <p class="muted subject">
        "{title} · Sample {attempt.sample.number}, {attempt.sample.acid().title}"
      </p>
      <h2 id="verdict" tabindex="-1">{verdict(@summary)}</h2>
    </div>
    <dl class="figures">
      <div>
        <dt>"Your answer"</dt><dd>"{quoted_answer(attempt.report)} " <small>"mol/L"</small></dd>
      </div>
      <div><dt>"The truth"</dt><dd>"{molarity(@summary.truth())} " <small>"mol/L"</small></dd></div>
      <div><dt>"Marks"</dt><dd>"{@summary.marks()} " <small>"of {full_marks}"</small></dd></div>
    </dl>
    <button class="primary" on.click={navigation.show(:bench)}>"Back to the bench"</button>
  </header>
  <section class="titrations" class.several={@runs.size > 1}>
    if @runs.size > 1 {
      <TitrationList report={attempt.report} opened={@opened} on.open={open(value)}/>
    }
    <p>
      <strong class="agreement">{agreement(attempt.report)}</strong>
      " "
      if @summary.earns_agreement() {
        <span class="badge success">"Agreement mark kept"</span>
      } else {
        <span class="badge primary">"Agreement mark lost"</span>
      }
      <span class="muted">
        if @summary.earns_agreement() and not attempt.report.titers_agree() {
          " They would have agreed but for misreading the burette, which is never penalized twice."
        }
        " Titers agree if at least two are chosen, and they span no more than {widest_agreement} mL."
        if @runs.size > 1 { " Open any titration to see what moved its titer." }
      </span>
    </p>
  </section>
  <div class="halves">
    <div id="breakdown">
      if @opened is none {
        <Waterfall debrief={@summary} benches={@benches} chosen={@shown} on.choose={choose(value)}/>
      } else {
        <Shifts
          debrief={@summary}
          at={@at}
          benches={@benches[@at]}
          chosen={@shown}
          on.choose={choose(value)}
          on.close={open(none)}
        />
      }
    </div>
    <section id="slip" class="slip">
      <h3>
        {@shown.title}
        if @runs.size > 1 and @shown != :arithmetic { ", titration {@at + 1}" }
      </h3>
      <p>{lesson(@shown)}</p>
      match @shown {
        :first_reading => <ReadingReview bench={@benches[@at][0]} written={@row.first}/>
        :final_reading => <ReadingReview bench={@runs[@at].bench} written={@row.final}/>
        :arithmetic => <Working debrief={@summary}/>
        else => <Player key="{@shown.name} {@at}" run={@runs[@at]} slip={@shown}/>
      }
    </section>
  </div>
  <Ledger glass={@runs[@runs.size - 1].bench.glass}/>
}
