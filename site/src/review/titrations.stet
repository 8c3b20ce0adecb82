// The parts of a debrief that only a run of several titrations has.
import fields
import extra/data_table
import ../results_table { ResultsTable, titration_name }
import ../rules/bench { Bench }
import ../rules/debrief { Debrief }
import ../rules/report { Report }
import ../rules/slip { Slip }
import ./figures { signed_volume }
import ./words { finding }

pub view TitrationList(report: Report, opened: Int?, on.open: Int) {
  <ResultsTable rows={report.rows}>
    view name(at) {
      <button class="link" aria-pressed={opened == at} on.click={on.open(at)}>
        {titration_name(at)}
      </button>
      <small class="muted use">
        if report.rows[at].is_chosen { "chosen" } else { "left out" }
      </small>
    }
  </ResultsTable>
}

pub data Shift { slip: Slip, volume: Text }
pub Shift is fields.Fields

pub view Shifts(debrief: Debrief, at: Int, benches: [Bench], shown: Slip, on.show: Slip, on.close) {
  live columns = [
    data_table.column("slip", "Slip", sortable: false),
    data_table.column("volume", "Titer moved", sortable: false, numeric: true),
  ]
  live shifts = Slip.all.filter(slip => slip != :arithmetic).map(slip => Shift {
    slip,
    volume: "{signed_volume(debrief.outcome(at).titer_shift(slip))} mL",
  })

  live table = data_table.table(@shifts, shift => shift.slip.name, @columns)

  <section class="shifts">
    <header>
      <h3 id="breakdown-heading" tabindex="-1">"What moved titration {at + 1}'s titer"</h3>
      <button on.click={on.close()}>"Back to the whole run"</button>
    </header>
    <p class="muted">
      if not debrief.outcome(at).row.is_chosen { "You left it out, so it isn't costed or marked. " }
      "Choose a slip to look closer."
    </p>
    <data_table.Table table={@table} label="Slips in titration {at + 1}" cards={false}>
      view cell(shift, field) {
        if field == "slip" {
          <button
            class="link"
            data-slip={shift.slip.name}
            aria-pressed={shift.slip == shown}
            on.click={on.show(shift.slip)}
          >
            {shift.slip.title}
          </button>
          <small class="muted finding">{finding(shift.slip, debrief, at, benches)}</small>
        } else {
          {shift.volume}
        }
      }
    </data_table.Table>
  </section>
}
