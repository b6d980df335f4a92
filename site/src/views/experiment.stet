// The button that lights a stove beside a sensor, and the account of what that did.
import icons { Icon }
import ../district { Sensor }
import ../scene { Stove }
import ../state/findings
import ../state/readings

pub view StoveButton(sensor: Sensor) {
  live can_light = findings.report is not none
    and readings.scene.winter.totals(sensor, findings.period).reported > 0

  if readings.scene.stove?.sensor == some(sensor) {
    <button class="small" on.click={readings.put_out_stove()}>"Put the stove out"</button>
  } else {
    <button
      class="small"
      disabled={not @can_light}
      on.click={readings.light_stove(sensor, findings.period)}
    >
      <Icon name={icons.flame}/>
      "Light a stove beside it"
    </button>
  }
}

pub view StoveReport(stove: Stove) {
  live area = stove.sensor.neighborhood
  live plain = change(stove.before.plain[Int(@area)].place, stove.after.plain[Int(@area)].place)
  live own =
    change(stove.before.standings[Int(@area)].place, stove.after.standings[Int(@area)].place)

  <section class="panel stove" aria-label="Your stove">
    <p role="status">
      <b>"Your stove beside {stove.sensor.label()}"</b>
      " burns through {stove.before.period.text()}. By a plain average, {@area.label} {@plain}. "
      <b>"By its own smoke, it {@own}."</b>
    </p>
    <button class="small" on.click={readings.put_out_stove()}>"Put it out"</button>
  </section>
}

fn change(before: Int?, after: Int?) -> Text {
  (some(was), some(now)) = (before, after) else return "can't be ranked"
  if now == was { return "stays at rank {was}" }
  "{if now < was { "climbs" } else { "drops" }} from rank {was} to {now}"
}
