// The times when sensors aren't reporting.
import random { Rng }
import ../calendar { Period, day, hour, period_near, winter_days, winter_length }
import ../district { Neighborhood, Sensor, all_sensors }

pub data Outage { sensor: Sensor, period: Period }

pub fn invent_outages(edit rng: Rng) -> List<Outage> {
  var outages = List<Outage>()
  for sensor in all_sensors {
    // Signals drop for an hour or two, and now and then a battery freezes for days.
    for _ in 0..12 {
      outages.push(Outage { sensor, period: any_period(edit rng, 10, 2 * hour) })
    }

    if rng.chance(0.5) {
      outages.push(Outage { sensor, period: any_period(edit rng, day, 4 * day) })
    }
  }

  for neighborhood in Neighborhood.all {
    cut_power(edit outages, edit rng, neighborhood, any_period(edit rng, 8 * hour, 3 * day))
  }

  // One evening, half of the district goes dark at once.
  blackout = period_near(rng.below(winter_days) * day + 19 * hour, 2 * hour)
  for neighborhood in rng.sample(Neighborhood.all, 3) {
    cut_power(edit outages, edit rng, neighborhood, blackout)
  }

  outages
}

// Two of a neighborhood's sensors keep going on their batteries, which is too few to split.
fn cut_power(
  edit outages: List<Outage>,
  edit rng: Rng,
  neighborhood: Neighborhood,
  period: Period,
) {
  for sensor in rng.sample(neighborhood.sensors(), 3) { outages.push(Outage { sensor, period }) }
}

fn any_period(edit rng: Rng, shortest: Int, longest: Int) -> Period {
  period_near(rng.below(winter_length), rng.between(shortest, longest))
}
