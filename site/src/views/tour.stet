// Buttons that go straight to the evenings that are worth a look.
import ../calendar { Period, whole_winter }
import ../hours { all_day }
import ../scene { Stove }
import ../sights { Sight, Visit, plan_visit }
import ../state/findings
import ../state/opened
import ../state/peeling
import ../state/readings
import ../state/selection
import ../state/timeline

pub view Tour() {
  var latest: Visit? = none

  // A caption only stays for as long as it's true of what's on the page.
  live current = if @latest is some(visit)
      and findings.hours == all_day
      and is_current(visit, findings.period, readings.scene.stove) {
    @latest
  } else {
    none
  }

  fn go_to(sight: Sight) {
    readings.put_out_stove()
    visit = plan_visit(readings.scene.winter, sight)
    if sight == :decoy and visit.sensor is some(sensor) {
      readings.light_stove(sensor, visit.period)
    }

    findings.set_hours(all_day)
    selection.set(none)
    peeling.restore()
    opened.set(visit.sensor)
    timeline.show(visit.period)
    @latest = visit
  }

  <nav class="tour" aria-label="Worth a look">
    <span>"Worth a look"</span>
    for sight in Sight.all {
      <button
        class="small"
        aria-current={@current?.sight == some(sight)}
        disabled={not readings.scene.winter.has(whole_winter)}
        on.click={go_to(sight)}
      >
        {sight.label}
      </button>
    }
    <p id="caption" role="status">
      {@current?.caption else "Click a lane to take it apart. Pinch, or scroll with Ctrl, to zoom."}
    </p>
  </nav>
}

fn is_current(visit: Visit, ranked: Period, stove: Stove?) -> Bool {
  if visit.period != ranked { return false }
  if visit.sight != :decoy { return stove is none }
  stove?.sensor == visit.sensor and stove?.period == some(visit.period)
}
