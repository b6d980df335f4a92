// One lane taken apart: the whole reading, and under it each layer by itself.
import icons { Icon }
import ../column { Column }
import ../district { Sensor }
import ../hour_words { words_for }
import ../layer { Layer }
import ../minute { Shortage }
import ../scale { round_ceiling }
import ../state/findings
import ../state/opened
import ../state/readings
import ../state/timeline
import ../totals { Totals }
import ./experiment { StoveButton }
import ./plot { Plot }

pub view CloseUp(sensor: Sensor, columns: List<Column>) {
  live totals = readings.scene.winter.counted_totals(sensor, findings.period, findings.hours)
  live has_unsplit = @totals.declined > 0 or columns.any(column => (column.unsplit else 0) > 0)
  live hours = words_for(findings.hours).after_a_period

  <div class="close-up" id="close-up">
    <div class="rows">
      // A press on these buttons mustn't begin a drag on the lanes.
      <header on.pointerdown={event.stop_propagation()}>
        <h4>{sensor.label()} <small>" averages for {findings.period.text()}{@hours}"</small></h4>
        <StoveButton sensor={sensor}/>
        <button class="ghost icon small" aria-label="Close the lane" on.click={opened.set(none)}>
          <Icon name={icons.x}/>
        </button>
      </header>
      <Row label="Reading" mean={@totals.mean_reading()} columns={columns} layers={Layer.all}/>
      for layer in Layer.all if layer != :unsplit or @has_unsplit {
        <Row
          label="{if layer == :haze { "=" } else { "+" }} {layer.label}"
          mean={layer.mean(@totals)}
          columns={columns}
          layers={[layer]}
        />
      }
    </div>
    if @totals.declined > 0 { <Reasons sensor={sensor} totals={@totals}/> }
  </div>
}

view Reasons(sensor: Sensor, totals: Totals) {
  <ul class="unsplit">
    for shortage in Shortage.all if totals.declined_for(shortage) > 0 {
      <li>
        "{totals.declined_for(shortage).with_noun("reading wasn't", "readings weren't")} split for want of "
        match shortage {
          :sensors => "sensors in {sensor.neighborhood.label}."
          :neighborhoods => "neighborhoods."
        }
      </li>
    }
  </ul>
}

// The rows share the height in proportion to their ceilings, so all are drawn to the same scale.
view Row(label: Str, mean: Int?, columns: List<Column>, layers: List<Layer>) {
  live ceiling = round_ceiling(columns.map(column => column.height(layers)).max() else 0)

  <p>"{label} " <b>{mean.map(smoke => "{smoke}") else "unknown"}</b></p>
  <div class="chart" style.flex-grow="{@ceiling}">
    <Plot columns={columns} layers={layers} shown={timeline.drawn} ceiling={@ceiling}/>
  </div>
}
