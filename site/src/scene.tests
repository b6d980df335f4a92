import ./calendar { period_near }
import ./district { all_sensors }
import ./examples { even }
import ./totals { Totals }

// These are small, so that the periods overlap each other, the quarter hours and the winter's end.
type Few = Int where 1 <= it <= 40
type Beside = Int where 4 <= it <= 6
type Step = append(Few) | light(beside: Beside, start: Few, length: Few) | put_out
type Steps = List<Step> where it.size <= 8

test "a scene agrees with a plain list, as stoves are lit and put out" (steps: Steps) {
  var scene = Scene(), invented = List<Minute>(), burning: (Sensor, Period)? = none
  for step in [Step.append(35)] + steps {
    match step {
      :append(count) => {
        more = List.filled_by(count, at => even([90, 200 + invented.size + at, 100, 150, 95, 300]))
        scene.append(more)
        invented.append(more)
      }
      :light(beside, start, length) => {
        (sensor, period) = (all_sensors[beside], period_near(start - 1, length))
        scene.light_stove(sensor, period)
        burning = if period.end <= invented.size { (sensor, period) } else { none }
      }
      :put_out => {
        scene.put_out_stove()
        burning = none
      }
    }

    shown = if burning is some((sensor, period)) {
      invented[..period.start]
        + with_stove(invented[period.start..period.end], sensor)
        + invented[period.end..]
    } else {
      invented
    }

    expect scene.winter.minutes == shown
    expect scene.stove.map(lit => (lit.sensor, lit.period)) == burning
    for sensor in all_sensors[4..7] {
      expect scene.winter.totals(sensor, period_near(0, shown.size)) == Totals(shown, sensor)
    }
  }
}
