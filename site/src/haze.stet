// Finds the haze that lies over the whole city, from the levels of the neighborhoods.
import ./agreement { Smoke, count_reporting }

// The fewest neighborhoods that need a level before the haze is known.
pub const neighborhood_quorum = 4

// The level that every neighborhood reaches, bar one at most. It's none if too few have a level.
//
// One is let off because a disputed neighborhood has a level of 0. If that could set the haze, the
// whole city's smoke would be blamed on the others.
pub fn city_haze(levels: [Smoke?]) -> Smoke? {
  claim (result is none) == (levels.count(level => level is not none) < 4)

  // No two neighborhoods are both below the haze, and it's as high as that allows.
  claim if result is some(found) {
    every later in 0..levels.size {
      every earlier in 0..later { higher(levels[earlier], levels[later]) >= found }
    }
  }

  claim if result is some(found) and found < 9999 {
    any later in 0..levels.size {
      any earlier in 0..later { higher(levels[earlier], levels[later]) == found }
    }
  }

  if count_reporting(levels) < neighborhood_quorum { return none }
  var haze: Smoke = 9999
  for later in 0..levels.size {
    for earlier in 0..later {
      if levels[earlier] is some(one) and levels[later] is some(other) {
        haze = min(haze, max(one, other))
      }
    }
  }

  haze
}

// A neighborhood with no level puts no limit on the haze.
spec fn higher(one: Smoke?, other: Smoke?) -> Int { max(one else 9999, other else 9999) }

// When one neighborhood's level falls, the haze can only fall too, and never so far that the
// neighborhood stands higher above it than before.
pub proof fn haze_follows_a_fall(before: [Smoke?], after: [Smoke?], fallen: Int) {
  require before.size == after.size, 0 <= fallen < before.size
  require every other in 0..before.size { other == fallen or after[other] == before[other] }
  require (after[fallen] is none) == (before[fallen] is none)
  require (after[fallen] else 0) <= (before[fallen] else 0)
  claim (city_haze(after) is none) == (city_haze(before) is none)
  claim (city_haze(after) else 0) <= (city_haze(before) else 0)
  claim max(0, (after[fallen] else 0) - (city_haze(after) else 0))
    <= max(0, (before[fallen] else 0) - (city_haze(before) else 0))
}
