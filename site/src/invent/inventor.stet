// Invents a winter of readings, a day at a time. The same seed always gives the same winter.
import random { Rng }
import ../agreement { Smoke }
import ../calendar { day, period_near }
import ../district { Neighborhood, Sensor, all_sensors }
import ../minute { Minute, Readings }
import ./outages { Outage, invent_outages }
import ./plumes { day_of_plumes }
import ./weather { Weather }

// Drawing a number for each of four million readings is slow, so each sensor plays a day of this
// recording from a random place.
const noise_length = 8 * day

pub type Inventor {
  seed: Int,
  pub readonly weather: Weather,
  outages: List<Outage>,
  gains: List<F64>,  // Each sensor reads a little high or low.
  noise: List<F64>,
}

pub fn Inventor.new(seed: Int) -> Inventor {
  var rng = random.new(seed)
  Inventor {
    seed,
    weather: Weather(edit rng),
    outages: invent_outages(edit rng),
    gains: all_sensors.map(_ => 0.97 + 0.06 * rng.float()),
    noise: List.filled_by(noise_length, _ => rng.float() + rng.float() - 1.0),
  }
}

// The minutes of one day, where 0 is 1 December.
pub fn Inventor.day(self, date: Int) -> List<Minute> {
  var rng = random.stream(@seed, date)
  var readings: List<Readings> = List.filled_by(day, _ => [[none; 5]; 6])
  midnight = date * day
  haze = List.filled_by(day, at => @weather.haze(midnight + at))
  for neighborhood in Neighborhood.all {
    air = List.filled_by(day, at => haze[at] + @weather.buildup(neighborhood, midnight + at))
    for sensor in neighborhood.sensors() {
      for at, reading in @measure(edit rng, sensor, air, midnight) {
        readings[at][Int(neighborhood)][sensor.slot] = reading
      }
    }
  }

  var minutes = List<Minute>()
  for district in take readings { minutes.push(Minute(district)) }
  minutes
}

// What one sensor reports of a day's air.
fn Inventor.measure(
  self,
  edit rng: Rng,
  sensor: Sensor,
  air: [F64],
  midnight: Int,
) -> List<Smoke?> {
  plumes = day_of_plumes(edit rng, sensor)
  (gain, noise_start) = (@gains[sensor.index()], rng.below(noise_length - day))
  var readings: List<Smoke?> = List.filled_by(day, at => {
    smoke = (air[at] + plumes[at]) * gain
    some((smoke + (3.0 + 0.04 * smoke) * @noise[noise_start + at]).to_int_clamped(0, 9999))
  })

  for outage in @outages {
    if outage.sensor != sensor { continue }
    silence = outage.period.overlap(period_near(midnight, day)) else continue
    for minute in silence.start..silence.end { readings[minute - midnight] = none }
  }

  readings
}
