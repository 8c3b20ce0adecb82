// The readings as they were written, which both the notebook and the debrief show.
import fields
import extra/data_table
import ./rules/report { Row }
import ./rules/units { Milliliters }

pub data Line {
  position: Int,
  name: Text,
  first: Milliliters,
  final: Milliliters,
  titer: Milliliters,
}

pub Line is fields.Fields

fn line(row: Row, position: Int) -> Line {
  Line {
    position,
    name: titration_name(position),
    first: row.first,
    final: row.final,
    titer: row.titer(),
  }
}

pub fn titration_name(position: Int) -> Text { "Titration {position + 1}" }

// `name` draws the first cell of the row at each position.
pub view ResultsTable(rows: List<Row>, name: view(Int)) {
  live columns = [
    data_table.column("name", "In mL", sortable: false),
    data_table.column("first", "First", sortable: false, numeric: true),
    data_table.column("final", "Final", sortable: false, numeric: true),
    data_table.column("titer", "Titer", sortable: false, numeric: true),
  ]
  live lines = List.filled_by(rows.size, at => line(rows[at], at))
  live table = data_table.table(@lines, shown => "{shown.position}", @columns)

  <div class="results">
    <data_table.Table table={@table} label="Your results" cards={false}>
      view cell(shown, field) {
        if field == "name" { name(shown.position) } else { "{@table.cell_text(shown, field)}" }
      }
    </data_table.Table>
  </div>
}
