// The card that spells out the reading under the mouse.
import ../agreement { count_reporting }
import ../calendar { Period }
import ../chart { Layer }
import ../district { Sensor }
import ../minute { Minute }
import ../state/readings
import ../totals { Totals }

pub view Readout(sensor: Sensor, column: Period, across: F64) {
  live totals = readings.scene.winter.totals(sensor, column)

  <div class="readout" class.flipped={across > 0.5} style.left="{100.0 * across}%">
    <p><b>{sensor.label()}</b> " {column.text()}"</p>
    if @totals.reported == 0 {
      <p>"This sensor wasn't reporting."</p>
    } else if column.length() == 1 and @totals.declined == 1 {
      <p class="sum"><span>"Reading " <b>"{@totals.reading}"</b></span></p>
      <p>{why_declined(readings.scene.winter.minutes[column.start], sensor)}</p>
    } else {
      <Sum
        totals={@totals}
        label={if column.length() == 1 { "Reading" } else { "Average reading" }}
      />
    }
  </div>
}

view Sum(totals: Totals, label: Str) {
  for layer in Layer.all if layer != :unsplit or totals.declined > 0 {
    mean = layer.mean(totals).map(smoke => "{smoke}") else "unknown"
    <p class="part {layer.name}"><span>"{layer.label} " <b>{mean}</b></span></p>
  }
  <p class="sum"><span>"{label} " <b>"{totals.mean_reading() else 0}"</b></span></p>
}

fn why_declined(minute: Minute, sensor: Sensor) -> Text {
  if minute.peel(sensor) is :unsplit(_, :sensors) {
    nearby = count_reporting(minute.readings[Int(sensor.neighborhood)])
    return "Not split: only {nearby} of the 5 sensors here reported, and it takes 3."
  }

  "Not split: only {count_reporting(minute.levels)} of the 6 neighborhoods had enough sensors, and it takes 4."
}
