// One lane taken apart: the whole reading, and under it each layer by itself.
import icons { Icon }
import ../district { Sensor }
import ../hours { all_day }
import ../layer { Layer, stack_height }
import ../minute { Shortage }
import ../scale { round_ceiling }
import ../state/findings
import ../state/opened
import ../state/readings
import ../state/timeline
import ../totals { Parts, Totals }
import ./experiment { StoveButton }
import ./plot { Plot }

pub view CloseUp(sensor: Sensor, means: List<Parts>, estimates: List<Parts?>) {
  live totals = readings.scene.winter.counted_totals(sensor, findings.period, findings.hours)
  live has_unsplit = @totals.declined > 0 or drawn(means, estimates).any(parts => parts.unsplit > 0)
  live hours = if findings.hours == all_day { "" } else { ", in the hours {findings.hours.text()}" }

  <div class="close-up" id="close-up">
    <div class="rows">
      // A press on these buttons mustn't begin a drag on the lanes.
      <header on.pointerdown={event.stop_propagation()}>
        <h4>{sensor.label()} <small>" averages for {findings.period.text()}{@hours}"</small></h4>
        <StoveButton sensor={sensor}/>
        <button class="ghost icon small" aria-label="Close the lane" on.click={opened.set(none)}>
          <Icon name={icons.x}/>
        </button>
      </header>
      <Row
        label="Reading"
        mean={@totals.mean_reading()}
        means={means}
        estimates={estimates}
        layers={Layer.all}
      />
      for layer in Layer.all if layer != :unsplit or @has_unsplit {
        <Row
          label="{if layer == :haze { "=" } else { "+" }} {layer.label}"
          mean={layer.mean(@totals)}
          means={means}
          estimates={estimates}
          layers={[layer]}
        />
      }
    </div>
    if @totals.declined > 0 { <Reasons sensor={sensor} totals={@totals}/> }
  </div>
}

// All that's drawn, whether it was measured or estimated.
fn drawn(means: [Parts], estimates: [Parts?]) -> List<Parts> {
  means + estimates.filter_map(parts => parts)
}

view Reasons(sensor: Sensor, totals: Totals) {
  <ul class="unsplit">
    for shortage in Shortage.all if totals.declined_for(shortage) > 0 {
      <li>
        "{totals.declined_for(shortage).with_noun("reading wasn't", "readings weren't")} split for want of "
        match shortage {
          :sensors => "sensors in {sensor.neighborhood.label}."
          :neighborhoods => "neighborhoods."
        }
      </li>
    }
  </ul>
}

// The rows share the height in proportion to their ceilings, so all are drawn to the same scale.
view Row(label: Str, mean: Int?, means: List<Parts>, estimates: List<Parts?>, layers: List<Layer>) {
  live ceiling =
    round_ceiling(drawn(means, estimates).map(parts => stack_height(parts, layers)).max() else 0)

  <p>"{label} " <b>{mean.map(smoke => "{smoke}") else "unknown"}</b></p>
  <div class="chart" style.flex-grow="{@ceiling}">
    <Plot
      means={means}
      estimates={estimates}
      layers={layers}
      shown={timeline.drawn}
      ceiling={@ceiling}
    />
  </div>
}
