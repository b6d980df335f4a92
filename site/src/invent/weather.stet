// The smoke that's really in the air, over the city and over each neighborhood.
import math { pi }
import random { Rng }
import ../calendar { day, hour, winter_length }
import ../district { Neighborhood }
import ./drift { Drift }

// How much a neighborhood burns at each time of day, and how much of that still air traps.
data Character { morning: F64, noon: F64, evening: F64, trapping: F64 }

table character(neighborhood: Neighborhood) -> Character {
  :salkhit  => Character { morning: 12.0, noon: 0.0, evening: 18.0, trapping: 0.2 }
  :denj     => Character { morning: 230.0, noon: 20.0, evening: 120.0, trapping: 0.4 }
  :khonkhor => Character { morning: 150.0, noon: 10.0, evening: 330.0, trapping: 1.0 }
  :zakh     => Character { morning: 60.0, noon: 110.0, evening: 90.0, trapping: 0.4 }
  :guur     => Character { morning: 110.0, noon: 25.0, evening: 230.0, trapping: 0.5 }
  :bulag    => Character { morning: 24.0, noon: 3.0, evening: 34.0, trapping: 0.6 }
}

// How busy the stoves are in each part of the day, from 0 to 1.
data Rhythm { morning: F64, noon: F64, evening: F64, night: F64 }

fn rhythm_at(minute: Int) -> Rhythm {
  clock = F64(minute) / F64(hour)
  Rhythm {
    morning: bump(clock, 8.0, 1.6),
    noon: bump(clock, 13.0, 2.5),
    evening: bump(clock, 20.5, 2.4),
    night: bump(clock, 23.5, 3.5),
  }
}

// A bell curve about an hour of the day, which carries on past midnight.
fn bump(clock: F64, peak: F64, width: F64) -> F64 {
  apart = (clock - peak).abs()
  distance = min(apart, 24.0 - apart) / width
  (-distance * distance / 2.0).exp()
}

// The wind's direction favors a neighborhood for days, and gusts stir it from minute to minute.
data LocalAir { spells: Drift, gusts: Drift }

pub type Weather { rhythms: List<Rhythm>, stillness: Drift, gusts: Drift, locals: List<LocalAir> }

pub fn Weather.new(edit rng: Rng) -> Weather {
  Weather {
    rhythms: List.filled_by(day, rhythm_at),
    stillness: Drift(edit rng, 44 * hour),
    gusts: Drift(edit rng, 70),
    locals: Neighborhood.all.map(_ => {
      LocalAir { spells: Drift(edit rng, 40 * hour), gusts: Drift(edit rng, 35) }
    }),
  }
}

// Stoves burn hardest in the middle of January.
fn coldness(minute: Int) -> F64 { 0.6 + 0.4 * (pi * F64(minute) / F64(winter_length)).sin() }

pub fn Weather.haze(self, minute: Int) -> F64 {
  rhythm = @rhythms[minute % day]
  stillness = @stillness.at(minute)
  trapped = 60.0 + 190.0 * stillness * stillness
  daily = 0.4 + 0.45 * rhythm.morning + 0.75 * rhythm.night
  12.0 + trapped * daily * coldness(minute) * (0.85 + 0.3 * @gusts.at(minute))
}

// What a neighborhood's own stoves add to the haze.
pub fn Weather.buildup(self, neighborhood: Neighborhood, minute: Int) -> F64 {
  (rhythm, own) = (@rhythms[minute % day], character(neighborhood))
  air = @locals[Int(neighborhood)]
  burning = own.morning * rhythm.morning + own.noon * rhythm.noon + own.evening * rhythm.evening
  trapped = 1.0 + own.trapping * (1.6 * @stillness.at(minute) - 0.8)
  stirred = (0.25 + 1.4 * air.spells.at(minute)) * (0.8 + 0.4 * air.gusts.at(minute))
  burning * trapped * stirred * coldness(minute)
}
