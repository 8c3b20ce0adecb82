// The debrief's screen.
import ../logbook
import ../navigation
import ../rules/agreement { titers_agree, widest_agreement }
import ../rules/debrief { Debrief, full_marks }
import ../rules/example { example_run }
import ../rules/finished_run { FinishedRun }
import ../rules/slip { Slip }
import ./figures { molarity, percent, quoted_answer }
import ./ledger { Ledger }
import ./player { Player }
import ./titrations { Shifts, TitrationList }
import ./waterfall { Waterfall }
import ./words { agreement_finding, lesson }
import ./written { ReadingReview, Working }

pub view Review() {
  // This is read just once, so that another tab can't change the debrief while it's open.
  var opened = logbook.under_review

  if @opened is some(logged) {
    <RunReview title="Run {logged.number}" finished={logged.finished}/>
  } else {
    <p class="alert">
      "This is an example. Hand in a run at the bench, and your own debrief will be here."
    </p>
    <RunReview title="Example" finished={example_run()}/>
  }
}

fn verdict(debrief: Debrief) -> Text {
  if debrief.error() == 0.0 { return "Your answer was exactly right" }
  "Your answer was {percent(debrief.error(), debrief.truth())} too {if debrief.error() > 0.0 { "high" } else { "low" }}"
}

view RunReview(title: Str, finished: FinishedRun) {
  live titrations = finished.run.titrations
  live benches = @titrations.map(titration => titration.drop_by_drop())
  live summary = finished.debrief()
  var picked: Slip? = none
  live shown = @picked else @summary.opening_slip()

  // This is the position of a titration that's being looked at by itself.
  var opened: Int? = none
  live at = @opened else @summary.worst_titration(@shown)
  live row = @summary.outcome(@at).row

  fn open(position: Int?) {
    @opened = position

    // The arithmetic belongs to no one titration.
    if position is not none and @shown == :arithmetic { @picked = :end_point }
    Window.focus("breakdown-heading")
    Window.scroll_into_view("breakdown")
  }

  fn show(slip: Slip) {
    @picked = slip
    Window.scroll_into_view("slip")
  }

  <header>
    <div>
      <p class="muted subject">
        "{title} · Sample {finished.run.sample.number}, {finished.run.sample.acid().title}"
      </p>
      <h2 id="verdict" tabindex="-1">{verdict(@summary)}</h2>
    </div>
    <dl class="figures">
      <div>
        <dt>"Your answer"</dt><dd>"{quoted_answer(finished.report)} " <small>"mol/L"</small></dd>
      </div>
      <div><dt>"The truth"</dt><dd>"{molarity(@summary.truth())} " <small>"mol/L"</small></dd></div>
      <div><dt>"Marks"</dt><dd>"{@summary.marks()} " <small>"of {full_marks}"</small></dd></div>
    </dl>
    <button class="primary" on.click={navigation.show(:bench)}>"Back to the bench"</button>
  </header>
  <section class="titrations" class.several={@titrations.size > 1}>
    if @titrations.size > 1 {
      <TitrationList report={finished.report} opened={@opened} on.open={open(value)}/>
    }
    <p>
      <strong class="agreement">{agreement_finding(finished.report)}</strong>
      " "
      if @summary.earns_agreement() {
        <span class="badge success">"Agreement mark kept"</span>
      } else {
        <span class="badge primary">"Agreement mark lost"</span>
      }
      <span class="muted">
        if @summary.earns_agreement() and not titers_agree(finished.report) {
          " They would have agreed but for misreading the burette, which is never penalized twice."
        }
        " Titers agree if at least two are chosen, and they span no more than {widest_agreement} mL."
        if @titrations.size > 1 { " Open any titration to see what moved its titer." }
      </span>
    </p>
  </section>
  <div class="halves">
    <div id="breakdown">
      if @opened is none {
        <Waterfall debrief={@summary} benches={@benches} shown={@shown} on.show={show(value)}/>
      } else {
        <Shifts
          debrief={@summary}
          at={@at}
          benches={@benches[@at]}
          shown={@shown}
          on.show={show(value)}
          on.close={open(none)}
        />
      }
    </div>
    <section id="slip" class="slip">
      <h3>
        {@shown.title}
        if @titrations.size > 1 and @shown != :arithmetic { ", titration {@at + 1}" }
      </h3>
      <p>{lesson(@shown)}</p>
      match @shown {
        :first_reading => <ReadingReview bench={@benches[@at][0]} written={@row.first}/>
        :final_reading => <ReadingReview bench={@titrations[@at].bench} written={@row.final}/>
        :arithmetic => <Working debrief={@summary}/>
        else => <Player key="{@shown.name} {@at}" titration={@titrations[@at]} slip={@shown}/>
      }
    </section>
  </div>
  <Ledger glass={finished.run.current().bench.glass}/>
}
