// One minute's readings across the district, and how each is peeled into its layers.
import ./agreement { Smoke, is_disputed, is_far_above, is_spotless, reach, shared_level }
import ./district { Neighborhood, Sensor, neighborhood_count, sensors_per_neighborhood }
import ./haze { city_haze }

// A row for each neighborhood, with none for a sensor that isn't reporting.
pub type Readings = [[Smoke?; sensors_per_neighborhood]; neighborhood_count]

// The levels and the haze are worked out once, and are always those of these readings.
pub type Minute {
  pub readonly readings: Readings,
  pub readonly levels: [Smoke?; neighborhood_count],
  pub readonly haze: Smoke?,
}
  claim every row in 0..neighborhood_count { @levels[row] == shared_level(@readings[row]) }
  claim @haze == city_haze(@levels)

pub fn Minute.new(take readings: Readings) -> Minute {
  claim result.readings == readings

  var levels: [Smoke?; neighborhood_count] = [none; neighborhood_count]
  for row in 0..neighborhood_count { levels[row] = shared_level(readings[row]) }
  haze = city_haze(levels)
  Minute { readings, levels, haze }
}

pub fn Minute.reading(self, sensor: Sensor) -> Smoke? {
  @readings[Int(sensor.neighborhood)][sensor.slot]
}

// What a neighborhood adds to the haze, or none if too few sensors were reporting to tell.
pub fn Minute.buildup(self, neighborhood: Neighborhood) -> Smoke? {
  claim (result is not none) == has_company(@readings, neighborhood)
  claim if result is some(added) {
    @levels[Int(neighborhood)] is some(level)
      and @haze is some(haze)
      and added == if level > haze { level - haze } else { 0 }
  }

  // Nobody is blamed for smoke that most of their own sensors didn't see above the haze.
  spec row = @readings[Int(neighborhood)]
  claim if result is some(added) and added > 0 {
    2 * row.count(reading => reading is some(smoke) and smoke >= (@haze else 0) + added)
      > row.count(reading => reading is not none)
  }

  level = try @levels[Int(neighborhood)]
  max(0, level - (try @haze))
}

// Whether the minute is split for this neighborhood, and counts as 0 because its readings are
// disputed.
pub fn Minute.is_disputed(self, neighborhood: Neighborhood) -> Bool {
  claim result
    == (has_company(@readings, neighborhood) and is_disputed(@readings[Int(neighborhood)]))

  // For speed, this uses the level that's kept, which `is_disputed` would work out again.
  row = Int(neighborhood)
  @haze is not none and @levels[row] == some(0) and not is_spotless(@readings[row])
}

// Whether the haze is 0 because two or more neighborhoods are disputed. If two others really
// have a level of 0, it would have been 0 anyway.
pub fn Minute.has_fallen_haze(self) -> Bool {
  // Any other haze of 0 has a neighborhood whose sensors really agree on 0.
  claim if @haze == some(0) and not result { @readings.any(row => is_spotless(row)) }

  @haze == some(0)
    and @readings.count(row => is_disputed(row)) >= 2
    and @readings.count(row => is_spotless(row)) < 2
}

pub data Layers { haze: Smoke, buildup: Smoke, plume: Smoke }

// What there were too few of: sensors in the reading's own neighborhood, or else neighborhoods.
pub type Shortage = sensors | neighborhoods

pub type Peeled = silent | unsplit(reading: Smoke, shortage: Shortage) | split(layers: Layers)

pub fn Minute.peel(self, sensor: Sensor) -> Peeled {
  spec original = @readings[Int(sensor.neighborhood)][sensor.slot]
  spec can_split = has_company(@readings, sensor.neighborhood)

  // The layers add up to the reading, which is split exactly when enough others were reporting.
  claim match result {
    :silent => original is none
    :unsplit(whole, _) => original == some(whole) and not can_split
    :split(layers) =>
      can_split and (original else -1) == layers.haze + layers.buildup + layers.plume
  }

  // Where both were short, the reason is the neighborhood's own sensors.
  claim if result is :unsplit(_, shortage) {
    (shortage == :neighborhoods) == is_quorate(@readings[Int(sensor.neighborhood)])
  }

  // The reading is haze up to the haze's height. If it's far above the background, all that's above
  // the background is a plume. The sum leaves the rest to be buildup.
  claim if result is :split(layers) {
    original is some(whole)
      and @haze is some(haze)
      and layers.haze == min(whole, haze)
      and layers.plume == plume_above(@background(sensor.neighborhood), whole)
  }

  @peel_smoke(@reading(sensor) else return :silent, sensor.neighborhood)
}

// Peels a reading or an estimate by the same rules. Only this minute's real readings say where the
// layers end, and whether enough were reporting.
pub fn Minute.peel_smoke(self, smoke: Smoke, neighborhood: Neighborhood) -> Peeled {
  claim match result {
    :silent => false
    :unsplit(whole, shortage) => whole == smoke
      and not has_company(@readings, neighborhood)
      and (shortage == :neighborhoods) == is_quorate(@readings[Int(neighborhood)])
    :split(layers) => has_company(@readings, neighborhood)
      and layers.haze + layers.buildup + layers.plume == smoke
      and layers.haze == min(smoke, @haze else 0)
      and layers.plume == plume_above(@background(neighborhood), smoke)
  }

  level = @levels[Int(neighborhood)] else return :unsplit(smoke, :sensors)
  haze = @haze else return :unsplit(smoke, :neighborhoods)
  shared = if level == 0 { lowest(@readings[Int(neighborhood)]) } else { level }
  :split(split(smoke, shared, haze))
}

// Overlapping plumes can leave a neighborhood's readings disputed. The ranking then gives it the
// benefit of the doubt, but smoke that every one of them saw is still no lone plume.
fn lowest(row: [Smoke?]) -> Smoke {
  claim every reading in row {
    if reading is some(smoke) { result <= smoke }
  }

  claim row.has(some(result)) or row.all(reading => reading is none)

  row.filter_map(reading => reading).min() else 0
}

// What a plume stands on: the neighborhood's level, or its lowest reading if it's disputed, or the
// haze if that's higher.
spec fn Minute.background(self, neighborhood: Neighborhood) -> Int {
  level = @levels[Int(neighborhood)] else 0
  max(@haze else 0, if level > 0 { level } else { lowest(@readings[Int(neighborhood)]) })
}

spec fn plume_above(background: Int, reading: Int) -> Int {
  if is_far_above(reading, background) { reading - background } else { 0 }
}

// It takes three of the neighborhood's own sensors, and three in each of four neighborhoods.
spec fn has_company(readings: Readings, neighborhood: Neighborhood) -> Bool {
  is_quorate(readings[Int(neighborhood)]) and readings.count(row => is_quorate(row)) >= 4
}

spec fn is_quorate(row: [Smoke?]) -> Bool { row.count(reading => reading is not none) >= 3 }

// A reading that agrees with its neighborhood has no plume, so a sensor that runs a little high
// isn't taken for a stove.
fn split(reading: Smoke, level: Smoke, haze: Smoke) -> Layers {
  claim result.haze + result.buildup + result.plume == reading
  claim result.haze == min(reading, haze)
  claim (result.plume > 0) == (reading > reach(max(level, haze)))
  claim if result.plume > 0 { result.buildup == max(0, level - haze) }

  background = max(level, haze)
  shared = if reading > reach(background) { background } else { reading }
  hazy = min(shared, haze)
  Layers { haze: hazy, buildup: shared - hazy, plume: reading - shared }
}
