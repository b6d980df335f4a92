// The thirty lanes, in their neighborhoods, under a time axis.
import ../axis { percent_across, ticks }
import ../calendar { Period, length_text }
import ../chart { Columns, lane_ceiling }
import ../district { Neighborhood, all_sensors }
import ../state/findings
import ../state/peeling
import ../state/readings
import ../state/timeline
import ./handles { Handles }
import ./plot { Plot }
import ./ranking_table { Place }
import ./surface { Surface }

pub view Lanes() {
  live shown = timeline.drawn
  live means = all_sensors.map(sensor => Columns(@shown).means(readings.winter, sensor))
  live ceiling = lane_ceiling(@means, peeling.shown)

  <Axis shown={@shown} ceiling={@ceiling}/>
  <Handles/>
  <Surface>
    for neighborhood in Neighborhood.all {
      <div class="group" role="group" aria-label={neighborhood.label}>
        <Heading neighborhood={neighborhood}/>
        for sensor in neighborhood.sensors() key sensor.slot {
          <div class="lane" id="lane-{sensor.index()}">
            <Plot
              means={@means[sensor.index()]}
              layers={peeling.shown}
              shown={@shown}
              ceiling={@ceiling}
            />
          </div>
        }
      </div>
    }
  </Surface>
}

view Heading(neighborhood: Neighborhood) {
  <h3>
    {neighborhood.label}
    <small>{neighborhood.meaning}</small>
    if findings.standings.get(Int(neighborhood)) is some(standing) {
      <Place place={standing.place} is_chosen={findings.chosen.has(neighborhood)}/>
    }
  </h3>
}

view Axis(shown: Period, ceiling: Int) {
  live column = length_text(Columns(shown).width)

  <div class="scales">
    <p id="scale">"Lanes: 0–{ceiling} µg/m³" <br/> " Steps: {@column}"</p>
    <div class="axis" aria-hidden="true">
      for tick in ticks(shown) {
        <span class.date={tick.is_date} style.left="{percent_across(shown, tick.minute)}%">
          {tick.label}
        </span>
      }
    </div>
  </div>
}
