// The table of neighborhoods, by the smoke that they add.
import fields
import extra/data_table
import ../district { Neighborhood }
import ../report { Report }
import ../state/findings

data Row {
  place: Int?,
  name: Text,
  neighborhood: Neighborhood,
  adds: F64?,
  plain_place: Int?,
  percent_split: Int?,
}

Row is fields.Fields

fn rows_of(report: Report) -> List<Row> {
  in_order =
    report.standings.sorted_by(standing => (not standing.is_ranked(), standing.place else 0))
  in_order.map(standing => Row {
    place: standing.place,
    name: standing.neighborhood.label,
    neighborhood: standing.neighborhood,
    adds: standing.ranked_buildup(),
    plain_place: report.plain[Int(standing.neighborhood)].place,
    percent_split: report.percent_split(standing.neighborhood),
  })
}

pub view RankingTable() {
  live rows = findings.report.map(rows_of)
  live most = (@rows else []).filter_map(row => row.adds).max() else 0.0
  live columns = [
    data_table.column("place", "Rank", sortable: false),
    data_table.column("name", "Area", sortable: false),
    data_table.column("adds", "Adds, µg/m³", sortable: false),
    data_table.column("percent_split", "Split", sortable: false),
    data_table.column("plain_place", "Plain rank", sortable: false),
  ]
  live table = data_table.table(@rows, row => row.name, @columns)

  <data_table.Table table={@table} label="Ranking" cards={false} class="ranking">
    view cell(row, field) {
      match field {
        "place" => <Place place={row.place} is_paid={findings.paid.has(row.neighborhood)}/>
        "name" => "{row.name}"
        "adds" => <Amount adds={row.adds} most={@most}/>
        "percent_split" => <span class="muted">
          {row.percent_split.map(share => "{share}%") else "–"}
        </span>
        else => <span class="muted">{place_text(row.plain_place)}</span>
      }
    }
  </data_table.Table>
}

pub view Place(place: Int?, is_paid: Bool) {
  <span class="place" class.paid={is_paid}>{place_text(place)}</span>
}

fn place_text(place: Int?) -> Text { place.map(number => "{number}") else "–" }

view Amount(adds: F64?, most: F64) {
  if adds is some(amount) {
    <span class="amount">
      <span class="track"><span style.width="{100.0 * amount / max(most, 1.0)}%"></span></span>
      <b>{amount.to_fixed(1)}</b>
    </span>
  } else {
    <span class="muted">"unknown"</span>
  }
}
