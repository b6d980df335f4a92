// The card that spells out the reading under the mouse.
import widgets/floating
import ../agreement { count_reporting }
import ../calendar { Period }
import ../card { card_for }
import ../district { Sensor }
import ../layer { Layer }
import ../minute { Minute }
import ../state/pointing
import ../state/readings
import ../totals { Totals }

// It stands off the pointer by a corner, so that a narrow or a low window can slide it along an
// edge without covering what's pointed at.
pub view Card(sensor: Sensor, column: Period, across: F64) {
  live placement = floating.Placement {
    side: :top,
    align: if across > 0.5 { :end } else { :start },
    gap: 12,
    align_offset: 16,
    window_padding: 0,
  }

  <floating.Panel
    id="card"
    anchor={:point(pointing.in_window.0, pointing.in_window.1)}
    placement={@placement}
  >
    <Lines sensor={sensor} column={column}/>
  </floating.Panel>
}

view Lines(sensor: Sensor, column: Period) {
  <div class="lines">
    <p><b>{sensor.label()}</b> " {column.text()}"</p>
    match card_for(readings.scene.winter, sensor, column) {
      :not_yet => <p>"The reading hasn't come yet."</p>
      :silent => <p>"This sensor wasn't reporting."</p>
      :measured(totals) => <Reading
        sensor={sensor}
        column={column}
        totals={totals}
        is_estimated={false}
      />
      :estimated(totals) => <Reading
        sensor={sensor}
        column={column}
        totals={totals}
        is_estimated={true}
      />
    }
  </div>
}

view Reading(sensor: Sensor, column: Period, totals: Totals, is_estimated: Bool) {
  live label = sum_label(is_estimated, column.length() == 1)

  if column.length() == 1 and totals.declined == 1 {
    <p class="sum"><span>"{@label} " <b>"{totals.reading}"</b></span></p>
    <p>{why_declined(readings.scene.winter.minutes[column.start], sensor)}</p>
  } else {
    <Sum totals={totals} label={@label}/>
  }
  if is_estimated { <p>"Not measured: it's on a line across a short gap."</p> }
}

table sum_label(is_estimated: Bool, is_one_minute: Bool) -> Str {
  false | true  => "Reading"
  false | false => "Average reading"
  true  | true  => "Estimated reading"
  true  | false => "Estimated average"
}

view Sum(totals: Totals, label: Str) {
  for layer in Layer.all if layer != :unsplit or totals.declined > 0 {
    mean = layer.mean(totals).map(smoke => "{smoke}") else "unknown"
    <p class="part {layer.name}"><span>"{layer.label} " <b>{mean}</b></span></p>
  }
  <p class="sum"><span>"{label} " <b>"{totals.mean_reading() else 0}"</b></span></p>
}

fn why_declined(minute: Minute, sensor: Sensor) -> Text {
  if minute.levels[Int(sensor.neighborhood)] is none {
    nearby = count_reporting(minute.readings[Int(sensor.neighborhood)])
    return "Not split: only {nearby} of the 5 sensors here reported, and it takes 3."
  }

  "Not split: only {count_reporting(minute.levels)} of the 6 neighborhoods had enough sensors, and it takes 4."
}
