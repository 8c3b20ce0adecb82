// The logbook's screen.
import fields
import extra/data_table
import ./logbook { Logged }
import ./navigation
import ./review/figures { signed_percent }
import ./rules/units { Milliliters }

pub data Summary { run: Int, sample: Int, titer: Milliliters, error: Text, marks: Int, lost: Text }
pub Summary is fields.Fields

fn summarize(logged: Logged) -> Summary {
  debrief = logged.attempt.debrief()
  lost = debrief.lost_marks().map(slip => Text(slip.title))
  Summary {
    run: logged.number,
    sample: logged.attempt.sample.number,
    titer: debrief.report.titer(),
    error: signed_percent(debrief.error(), debrief.truth()),
    marks: debrief.marks(),
    lost: if lost.is_empty() { "Nothing" } else { lost.join(", ") },
  }
}

fn open_run(number: Int) {
  logbook.open(number)
  navigation.show_debrief()
}

pub view PastRuns() {
  live columns = [
    data_table.column("run", "Run"),
    data_table.column("sample", "Sample"),
    data_table.column("titer", "Titer (mL)", numeric: true),
    data_table.column("error", "Error", sortable: false, numeric: true),
    data_table.column("marks", "Marks", numeric: true),
    data_table.column("lost", "Marks lost on", sortable: false),
  ]
  live summaries = logbook.runs.map(summarize)
  live table = data_table.table(@summaries, summary => "{summary.run}", @columns)

  <hgroup>
    <h2>"Your logbook"</h2>
    <p>
      "This browser keeps your last {logbook.runs_kept} runs. In the lab, you'd repeat a sample until two titers agree to within 0.10 mL."
    </p>
  </hgroup>
  <data_table.Table
    table={@table}
    label="Your runs"
    empty="Hand in a run at the bench, and it will be here."
  >
    view cell(summary, field) {
      match field {
        "run" => <button class="link" on.click={open_run(summary.run)}>"Run {summary.run}"</button>
        else => "{@table.cell_text(summary, field)}"
      }
    }
  </data_table.Table>
}
