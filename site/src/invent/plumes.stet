// The brief plumes that reach one sensor when a stove beside it is lit.
import random { Rng }
import ../calendar { day, hour }
import ../district { Sensor }

// Two of the market's sensors stand by chimneys that are stoked all day. They make it look worse
// than it is to anyone who takes a plain average.
fn is_by_chimney(sensor: Sensor) -> Bool { sensor.neighborhood == :zakh and sensor.slot % 2 == 1 }

// The smoke that plumes add at each minute of one day.
pub fn day_of_plumes(edit rng: Rng, sensor: Sensor) -> List<F64> {
  var smoke = List.filled(day, 0.0)
  for _ in 0..rng.between(2, 5) {
    lit = if rng.chance(0.65) {
      rng.between(17 * hour, 23 * hour)
    } else {
      rng.between(6 * hour, 10 * hour)
    }

    add_plume(edit smoke, lit, 100.0 + 300.0 * rng.float(), 1.5 + 2.0 * rng.float())
  }

  if is_by_chimney(sensor) {
    for _ in 0..rng.between(16, 26) {
      lit = rng.between(7 * hour, 23 * hour)
      add_plume(edit smoke, lit, 250.0 + 350.0 * rng.float(), 2.5 + 2.5 * rng.float())
    }
  }

  smoke
}

// A plume takes `rise` minutes to reach its peak, and then trails off.
fn add_plume(edit smoke: [F64], lit: Int, peak: F64, rise: F64) {
  for minute in lit..min(lit + hour, smoke.size) {
    age = F64(minute - lit) / rise
    smoke[minute] += peak * age * (1.0 - age).exp()
  }
}
