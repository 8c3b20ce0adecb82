// The logbook's screen.
import fields
import extra/data_table
import ./logbook
import ./navigation
import ./review/figures { mean_volume, signed_percent }
import ./rules/agreement { titers_agree, widest_agreement, written_spread }
import ./rules/logged { Logged, runs_kept }
import ./rules/mean { MeanMilliliters }

pub data Summary {
  position: Int,
  run: Int,
  sample: Int,
  titer: MeanMilliliters,
  chosen: Text,
  agreement: Text,
  error: Text,
  marks: Int,
  lost: Text,
}

pub Summary is fields.Fields

fn summarize(logged: Logged, position: Int) -> Summary {
  debrief = logged.finished.debrief()
  report = debrief.report
  lost = debrief.lost_marks()
  Summary {
    position,
    run: logged.number,
    sample: logged.finished.run.sample.number,
    titer: report.mean_titer().volume(),
    chosen: "{report.chosen().size} of {report.rows.size}",
    agreement: if written_spread(report) is none {
      "Can't be checked"
    } else if titers_agree(report) {
      "Yes"
    } else {
      "No"
    },
    error: signed_percent(debrief.error(), debrief.truth()),
    marks: debrief.marks(),
    lost: if lost.is_empty() { "Nothing" } else { lost.join(", ") },
  }
}

fn open_run(position: Int) {
  logbook.open(position)
  navigation.show_debrief()
}

pub view PastRuns() {
  live columns = [
    data_table.column("run", "Run"),
    data_table.column("sample", "Sample"),
    data_table.column("titer", "Mean titer (mL)", numeric: true),
    data_table.column("chosen", "Titers chosen", sortable: false),
    data_table.column("agreement", "Titers agree", sortable: false),
    data_table.column("error", "Error", sortable: false, numeric: true),
    data_table.column("marks", "Marks", numeric: true),
    data_table.column("lost", "Marks lost on", sortable: false),
  ]
  live summaries = List.filled_by(logbook.runs.size, at => summarize(logbook.runs[at], at))
  live table = data_table.table(@summaries, summary => "{summary.position}", @columns)

  <hgroup>
    <h2>"Your logbook"</h2>
    <p>
      "This browser keeps your last {runs_kept} runs. Repeat a titration until two titers agree to within {widest_agreement} mL."
    </p>
  </hgroup>
  if logbook.is_unreadable {
    <p class="alert warning" role="alert">
      "Your logbook is damaged, and can't be read. The next run that you hand in will start a new one."
    </p>
  } else if logbook.damaged_entries > 0 {
    <p class="alert warning" role="alert">
      "{logbook.damaged_entries.with_noun("saved run", "saved runs")} couldn't be read."
    </p>
  }
  <data_table.Table
    table={@table}
    label="Your runs"
    empty="Hand in a run at the bench, and it will be here."
  >
    view cell(summary, field) {
      match field {
        "run" => <button class="link" on.click={open_run(summary.position)}>
          "Run {summary.run}"
        </button>
        "titer" => "{mean_volume(summary.titer)}"
        else => "{@table.cell_text(summary, field)}"
      }
    }
  </data_table.Table>
}
