// The card that spells out the reading under the mouse.
import widgets/floating
import ../agreement { count_reporting }
import ../calendar { Period }
import ../column { Column, State, column_for }
import ../district { Sensor }
import ../layer { Layer }
import ../minute { Minute }
import ../state/pointing
import ../state/readings

// It stands off the pointer by a corner, so that a narrow or a low window can slide it along an
// edge without covering what's pointed at.
pub view Card(sensor: Sensor, period: Period, across: F64) {
  live placement = floating.Placement {
    side: :top,
    align: if across > 0.5 { :end } else { :start },
    gap: 12,
    align_offset: 16,
    window_padding: 0,
  }

  <floating.Panel
    id="card"
    anchor={:point(pointing.in_window.0, pointing.in_window.1)}
    placement={@placement}
  >
    <Lines sensor={sensor} period={period}/>
  </floating.Panel>
}

view Lines(sensor: Sensor, period: Period) {
  live column = column_for(readings.scene.winter, sensor, period)

  <div class="lines">
    <p><b>{sensor.label()}</b> " {period.text()}"</p>
    match @column.state {
      :not_yet => <p>"The reading hasn't come yet."</p>
      :silent => <p>"This sensor wasn't reporting."</p>
      :measured | :estimated => <Reading sensor={sensor} period={period} column={@column}/>
    }
  </div>
}

view Reading(sensor: Sensor, period: Period, column: Column) {
  live label = sum_label(column.state, period.length())

  if period.length() == 1 and column.unsplit is some(whole) {
    <p class="sum"><span>"{@label} " <b>"{whole}"</b></span></p>
    <p>{why_declined(readings.scene.winter.minutes[period.start], sensor)}</p>
  } else {
    <Sum column={column} label={@label}/>
  }
  if column.is_estimated() { <p>"Not measured: it's on a line across a short gap."</p> }
}

table sum_label(state: State, minutes: Int) -> Str {
  :estimated | 1 => "Estimated reading"
  :estimated | _ => "Estimated average"
  _          | 1 => "Reading"
  _          | _ => "Average reading"
}

view Sum(column: Column, label: Str) {
  for layer in Layer.all if layer != :unsplit or column.unsplit is not none {
    mean = column.mean(layer).map(smoke => "{smoke}") else "unknown"
    <p class="part {layer.name}"><span>"{layer.label} " <b>{mean}</b></span></p>
  }
  <p class="sum"><span>"{label} " <b>"{column.height(Layer.all)}"</b></span></p>
}

fn why_declined(minute: Minute, sensor: Sensor) -> Text {
  if minute.levels[Int(sensor.neighborhood)] is none {
    nearby = count_reporting(minute.readings[Int(sensor.neighborhood)])
    return "Not split: only {nearby} of the 5 sensors here reported, and it takes 3."
  }

  "Not split: only {count_reporting(minute.levels)} of the 6 neighborhoods had enough sensors, and it takes 4."
}
