// Finds the level of smoke that a neighborhood's sensors agree on.
//
// A mean would follow any spike, and even a median moves up when its lowest sensor jumps to the
// top. So a reading counts here only if it's close to those of its neighbors.

// Fine particles, in whole micrograms per cubic meter. A sensor shows four digits.
pub type Smoke = Int where 0 <= it <= 9999

// The fewest sensors that have to be reporting before a neighborhood has a level.
const sensor_quorum = 3

// The highest reading that still agrees with this level.
pub fn reach(level: Smoke) -> Int {
  claim result == level + 10 + level * 15 / 100

  level + 10 + level * 3 / 20
}

pub fn backs(reading: Smoke?, level: Smoke) -> Bool {
  reading is some(smoke) and level <= smoke <= reach(level)
}

pub fn count_reporting(readings: [Smoke?]) -> Int { readings.count(reading => reading is not none) }

// Whether most of the sensors that are reporting back this level.
pub fn is_agreed(readings: [Smoke?], level: Smoke) -> Bool {
  spec backers = readings.count(reading => {
    reading is some(smoke) and smoke >= level and not is_far_above(smoke, level)
  })

  claim result == (2 * backers > readings.count(reading => reading is not none))

  readings.count(reading => backs(reading, level)) > count_reporting(readings) / 2
}

// The highest reading that's agreed, or none if too few sensors are reporting.
//
// If no reading is agreed, they're disputed, and the level is 0 and not none. Otherwise a spike
// could strike a clean minute from the record, and so raise its neighborhood's average.
pub fn shared_level(readings: [Smoke?]) -> Smoke? {
  claim (result is none) == (readings.count(reading => reading is not none) < 3)
  claim if result is some(level) {
    level == 0 or (readings.has(some(level)) and is_agreed(readings, level))
  }

  claim if result is some(level) {
    every reading in readings {
      if reading is some(smoke) and is_agreed(readings, smoke) { smoke <= level }
    }
  }

  if count_reporting(readings) < sensor_quorum { return none }
  var highest: Smoke = 0
  for reading in readings {
    if reading is some(smoke) and smoke > highest and is_agreed(readings, smoke) { highest = smoke }
  }

  highest
}

// These are the two ways to have a level of 0: no reading is agreed, or the air is really clean.
pub fn is_disputed(readings: [Smoke?]) -> Bool {
  claim result
    == (readings.count(reading => reading is not none) >= 3 and every reading in readings {
      if reading is some(smoke) { not is_agreed(readings, smoke) }
    })

  shared_level(readings) == some(0) and not is_spotless(readings)
}

pub fn is_spotless(readings: [Smoke?]) -> Bool {
  // The cheapest test comes first, for speed. Hardly any minute has a reading of 0.
  readings.has(some(0)) and is_agreed(readings, 0) and shared_level(readings) == some(0)
}

// Whether `after` differs from `before` only by a spike at this sensor: it reports in both, and its
// new reading is far from that of every neighbor. A neighbor may have a larger spike of its own.
pub spec fn is_lone_spike(before: [Smoke?], after: [Smoke?], sensor: Int) -> Bool {
  0 <= sensor < before.size
    and before.size == after.size
    and before[sensor] is not none
    and after[sensor] is some(spike)
    and every other in 0..before.size {
      other == sensor
        or (after[other] == before[other]
          and if before[other] is some(smoke) {
            is_far_above(spike, smoke) or is_far_above(smoke, spike)
          })
    }
}

pub spec fn is_far_above(high: Int, low: Int) -> Bool { high > low + 10 + low * 15 / 100 }

pub proof fn lone_spike_never_raises_level(before: [Smoke?], after: [Smoke?], sensor: Int) {
  require is_lone_spike(before, after, sensor)
  claim (shared_level(after) is none) == (shared_level(before) is none)
  claim (shared_level(after) else 0) <= (shared_level(before) else 0)

  // A level has two backers at least, and they're close to each other, so the spike isn't one.
  if shared_level(after) is some(level) and level > 0 {
    prove not backs(after[sensor], level) by {
      if backs(after[sensor], level) {
        count_differs_at(after, sensor, _ => false, reading => backs(reading, level))
      }
    }

    level_rests_on_its_backers(before, after, level)
  }
}

// Readings that don't back the level aren't what holds it up, so it would be at least as high
// whatever those sensors had reported.
pub proof fn level_rests_on_its_backers(other: [Smoke?], found: [Smoke?], level: Smoke) {
  require other.size == found.size, shared_level(found) == some(level), level > 0
  require every slot in 0..found.size {
    other[slot] == found[slot]
      or (other[slot] is not none and found[slot] is not none and not backs(found[slot], level))
  }

  claim shared_level(other) is some(otherwise) and otherwise >= level
}
