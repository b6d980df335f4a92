// The thirty lanes, in their neighborhoods, under a time axis.
import ../axis { percent_across, ticks }
import ../calendar { Period, length_text }
import ../column { Column, lane_columns }
import ../district { Neighborhood, Sensor, all_sensors }
import ../grid { Grid }
import ../scale { lane_ceiling }
import ../state/findings
import ../state/opened
import ../state/peeling
import ../state/pointing
import ../state/readings
import ../state/selection
import ../state/timeline
import ./card { Card }
import ./close_up { CloseUp }
import ./handles { Handles }
import ./plot { Plot }
import ./ranking_table { Place }
import ./surface { Surface }

pub view Lanes() {
  live shown = timeline.drawn
  live lanes = all_sensors.map(sensor => lane_columns(readings.scene.winter, sensor, Grid(@shown)))
  live ceiling = lane_ceiling(@lanes, peeling.shown)

  <div class="ruler">
    <Axis shown={@shown} ceiling={@ceiling}/>
    <Handles/>
  </div>
  <Surface>
    for neighborhood in Neighborhood.all {
      <div class="group" role="group" aria-label={neighborhood.label}>
        <Heading neighborhood={neighborhood}/>
        for sensor in neighborhood.sensors() key sensor.slot {
          <Lane sensor={sensor} columns={@lanes[sensor.index()]} ceiling={@ceiling}/>
        }
      </div>
    }
  </Surface>
}

view Lane(sensor: Sensor, columns: List<Column>, ceiling: Int) {
  live is_open = opened.sensor == some(sensor)
  live is_pointed_at = pointing.sensor == some(sensor) and not selection.is_sweeping

  <div
    class="lane"
    id="lane-{sensor.index()}"
    class.open={@is_open}
    on.pointerenter={pointing.enter(sensor)}
    on.pointerleave={pointing.enter(none)}
  >
    <button
      class="plain"
      aria-label="Lane of {sensor.label()}"
      aria-expanded={@is_open}
      on.click={opened.toggle(sensor)}
    >
      "{sensor.slot + 1}"
    </button>
    if @is_open {
      <CloseUp sensor={sensor} columns={columns}/>
    } else {
      <Plot columns={columns} layers={peeling.shown} shown={timeline.drawn} ceiling={ceiling}/>
    }
    if @is_pointed_at and pointing.period is some(period) and pointing.across is some(across) {
      <Card sensor={sensor} period={period} across={across}/>
    }
  </div>
}

view Heading(neighborhood: Neighborhood) {
  <h3>
    {neighborhood.label}
    <small>{neighborhood.meaning}</small>
    if findings.standings.get(Int(neighborhood)) is some(standing) {
      <Place place={standing.place} is_paid={findings.paid.has(neighborhood)}/>
    }
  </h3>
}

view Axis(shown: Period, ceiling: Int) {
  live column = length_text(Grid(shown).width)

  <div class="scales">
    <p id="scale">"Lanes: 0–{ceiling} µg/m³" <br/> <span>" Steps: {@column}"</span></p>
    <div class="axis" aria-hidden="true">
      for tick in ticks(shown) {
        across = percent_across(shown, tick.minute)
        <span class.date={tick.is_date} class.at-edge={across > 88.0} style.left="{across}%">
          {tick.label}
        </span>
      }
    </div>
  </div>
}
