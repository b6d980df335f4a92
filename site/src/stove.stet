// An experiment: a stove that's lit beside one sensor, to see whether it can fool the ranking.
import ./agreement { Smoke, reach }
import ./district { Sensor }
import ./lone_spikes { may_have_spike }
import ./minute { Minute }

// How far the stove's smoke stands above the neighborhood, in each minute after it's stoked.
const puff: List<Int> = [900, 2400, 2100, 1700, 1350, 1050, 800, 600, 400, 200]
const minutes_between_puffs = 20

// The same minutes with the stove burning. What it adds are lone spikes, so the proof in
// lone_spikes.stet covers it.
pub fn with_stove(minutes: [Minute], sensor: Sensor) -> List<Minute> {
  claim result.size == minutes.size
  claim every at in 0..minutes.size { may_have_spike(minutes[at], result[at], sensor.neighborhood) }

  List.filled_by(minutes.size, at => {
    height = puff.get(at % minutes_between_puffs) else return minutes[at]
    with_spike(minutes[at], sensor, height) else minutes[at]
  })
}

// It's none if the sensor is silent, or couldn't show a number that high.
fn with_spike(minute: Minute, sensor: Sensor, height: Int) -> Minute? {
  require 1 <= height <= 9999
  claim if result is some(spiked) { may_have_spike(minute, spiked, sensor.neighborhood) }

  if minute.reading(sensor) is none { return none }
  row = Int(sensor.neighborhood)
  var highest: Smoke = 0
  for reading in minute.readings[row] { highest = max(highest, reading else 0) }

  var readings = minute.readings
  readings[row][sensor.slot] = try Smoke.of(reach(highest) + height)
  Minute(readings)
}
