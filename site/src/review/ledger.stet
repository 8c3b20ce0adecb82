// Accounts for every drop of a run.
import fields
import extra/data_table
import ../rules/glassware { Glassware, Place }
import ../rules/units { Milliliters, volume_of }

pub data Line { name: Text, drops: Int, volume: Milliliters }
pub Line is fields.Fields

fn line(name: Str, drops: Int) -> Line { Line { name, drops, volume: volume_of(drops) } }

pub view Ledger(glass: Glassware) {
  sources: List<Line> = [
    line("Alkali", glass.drawn.alkali),
    line("Acid", glass.drawn.acid),
    line("Indicator", glass.drawn.indicator),
    line("Water", glass.drawn.water),
  ]

  <details>
    <summary>"Where every drop went"</summary>
    <div class="columns">
      <div class="sources"><Account title="Came from" lines={sources}/></div>
      <div class="places">
        <Account
          title="Ended up in"
          lines={Place.all.map(place => line(place.title, glass.drops(place)))}
        />
      </div>
    </div>
  </details>
}

view Account(title: Str, lines: List<Line>) {
  live columns = [
    data_table.column("name", title, sortable: false),
    data_table.column("drops", "Drops", sortable: false, numeric: true),
    data_table.column("volume", "mL", sortable: false, numeric: true),
  ]
  live rows = lines + [line("In all", lines.sum(it => it.drops))]
  live table = data_table.table(@rows, row => row.name, @columns)

  <data_table.Table table={@table} label={title} cards={false}/>
}
