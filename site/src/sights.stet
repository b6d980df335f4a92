// Finds the evenings of a winter that are worth a look.
import ./calendar { Period, day, winter_days }
import ./district { Sensor, all_sensors }
import ./viewport { Span }
import ./winter { Winter }

pub table Sight | label: Str {
  worst_evening | "The worst evening"
  busiest_stove | "The busiest stove"
  blackout      | "The blackout"
  decoy         | "Try to fool it"
}

// Where to look, the lane to open there, and what to notice.
pub data Visit { sight: Sight, period: Period, sensor: Sensor? = none, caption: Text }

pub fn plan_visit(winter: Winter, sight: Sight) -> Visit {
  match sight {
    :worst_evening => {
      period = evening_with_most(evening => mean_reading(winter, all_sensors, evening))
      caption = "The district averaged {mean_reading(winter, all_sensors, period)} µg/m³. Peel off the haze to see who added the rest."
      Visit { sight, period, caption }
    }
    :busiest_stove => {
      period = evening_with_most(evening => plume(winter, busiest(winter, evening), evening))
      sensor = busiest(winter, period)
      caption = "{sensor.label()} is breathing a chimney that its neighbors aren't, so those plumes aren't counted."
      Visit { sight, period, sensor, caption }
    }
    :blackout => {
      period = evening_with_most(evening => winter.pooled(all_sensors, evening).declined)
      caption = "With too few sensors to compare, the green readings are left whole. The stripes are estimates."
      Visit { sight, period, caption }
    }
    :decoy => {
      // The stove is shown off best on an evening when little is missing.
      period = evening_with_most(evening => winter.pooled(all_sensors, evening).reported)
      sensor = all_sensors.min_by(
        one => (winter.totals(one, period).reported == 0, mean_reading(winter, [one], period))
      )
      Visit {
        sight,
        period,
        sensor,
        caption: "A stove has been lit beside the cleanest sensor in the district.",
      }
    }
  }
}

fn evening_with_most(measure: fn(Period) -> Int) -> Period {
  evenings = List.filled_by(winter_days, date => Span.evening.around(date * day))
  evenings.max_by(evening => measure(evening)) else panic("a winter has evenings")
}

fn mean_reading(winter: Winter, sensors: [Sensor], period: Period) -> Int {
  winter.pooled(sensors, period).mean_reading() else 0
}

fn busiest(winter: Winter, period: Period) -> Sensor {
  all_sensors.max_by(sensor => plume(winter, sensor, period)) else panic("there are sensors")
}

fn plume(winter: Winter, sensor: Sensor, period: Period) -> Int {
  winter.totals(sensor, period).parts.plume
}
