// The button that lights a stove beside a sensor, and the account of what that did.
import icons { Icon }
import ../district { Sensor }
import ../hour_words { words_for }
import ../scene { Stove }
import ../state/findings
import ../state/readings

pub view StoveButton(sensor: Sensor) {
  live can_light = findings.report is not none
    and readings.scene.winter.totals(sensor, findings.period).reported > 0

  if readings.scene.stove?.sensor == some(sensor) {
    <button class="small" on.click={readings.put_out_stove()}>"Put the stove out"</button>
  } else {
    <button
      class="small"
      disabled={not @can_light}
      on.click={readings.light_stove(sensor, findings.period)}
    >
      <Icon name={icons.flame}/>
      "Light a stove beside it"
    </button>
  }
}

pub view StoveReport(stove: Stove) {
  live effect = readings.scene.stove_effect(findings.hours)
  live hours = words_for(findings.hours).in_a_sentence

  <section class="panel stove" aria-label="Your stove">
    <p role="status">
      <b>"Your stove beside {stove.sensor.label()}"</b>
      " burns through {stove.period.text()}. "
      if findings.hours.runs(stove.period).is_empty() {
        "That has none of {@hours}, so there are no ranks to compare."
      } else if @effect is some(effect) {
        "These ranks are for {@hours}. "
        "By a plain average, {stove.sensor.neighborhood.label} {change(effect.before.plain, effect.after.plain)}. "
        <b>"By its own smoke, it {change(effect.before.own, effect.after.own)}."</b>
      }
    </p>
    <button class="small" on.click={readings.put_out_stove()}>"Put it out"</button>
  </section>
}

fn change(before: Int?, after: Int?) -> Text {
  (some(was), some(now)) = (before, after) else return "can't be ranked"
  if now == was { return "stays at rank {was}" }
  "{if now < was { "climbs" } else { "drops" }} from rank {was} to {now}"
}
