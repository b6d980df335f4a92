// A typical day, as a column of bars for each neighborhood. Every bar has its figure written on it.
import fields
import extra/data_table
import ../calendar { hour }
import ../district { Neighborhood }
import ../state/findings
import ../state/readings
import ../typical_day { Figure, typical_day }

data Row { start: Int, hour: Text }

Row is fields.Fields

pub view HourChart() {
  live hours = typical_day(readings.scene.winter.minutes, findings.period)
  live figures = (@hours else []).map(one => one.figures)
  live most = @figures.flat_map(row => row.filter_map(figure => figure.amount())).max() else 0.0
  live rows =
    @hours.map(all => all.map(one => Row { start: one.hours.start, hour: one.hours.text() }))
  live columns = [data_table.column("hour", "Hour", sortable: false)]
    + Neighborhood.all.map(area => data_table.column(area.name, area.label, has_data: false))
  live table = data_table.table(@rows, row => row.hour, @columns)

  <section class="panel" aria-label="A typical day">
    <hgroup>
      <h2>"A typical day"</h2>
      <p>
        "What each adds in each hour, in µg/m³, over {findings.period.text()}. The chosen hours are marked, and any that the period doesn't touch are blank."
      </p>
    </hgroup>
    <data_table.Table
      table={@table}
      label="Smoke added, by the hour"
      cards={false}
      class="hour-chart"
    >
      view cell(row, field) {
        is_chosen = findings.hours.has(row.start * hour)
        if Neighborhood.from_name(field) is some(area) {
          if @figures.get(row.start) is some(known) {
            <Bar figure={known[Int(area)]} most={@most} is_chosen={is_chosen}/>
          }
        } else {
          <span class="hour" class.marked={is_chosen}>
            {row.hour}
            if is_chosen { <span class="sr-only">", chosen"</span> }
          </span>
        }
      }
    </data_table.Table>
  </section>
}

view Bar(figure: Figure, most: F64, is_chosen: Bool) {
  if figure.amount() is some(amount) {
    <span class="figure" class.marked={is_chosen}>
      <span class="bar" style.width="{100.0 * amount / max(most, 1.0)}%"></span>
      {amount.to_fixed(1)}
    </span>
  } else if figure == :unknown {
    <span class="figure unsplit">"unknown"</span>
  }
}
