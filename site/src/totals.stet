// Adds up one sensor's layers over some minutes, and averages them in whole numbers.
import ./district { Sensor }
import ./minute { Minute, Peeled, Shortage }
import ./sums { Sums, peeled_sums, sums_of }

// Smoke by its source. `unsplit` is from the readings that the page declined to split.
pub data Parts { haze: Size = 0, buildup: Size = 0, plume: Size = 0, unsplit: Size = 0 }

pub type Totals {
  pub readonly parts: Parts = Parts {},
  pub readonly reading: Size = 0,
  pub readonly reported: Size = 0,  // The number of minutes that have a reading.
  pub readonly declined: Size = 0,  // How many of those weren't split.
  short_of_sensors: Size = 0,       // And how many of those were for want of sensors.
}
  claim @reading == @parts.haze + @parts.buildup + @parts.plume + @parts.unsplit
  claim @declined <= @reported
  claim if @declined == 0 { @parts.unsplit == 0 }
  claim if @declined == @reported { @parts.unsplit == @reading }

pub spec fn Totals.sums(self) -> Sums {
  Sums {
    haze: @parts.haze,
    buildup: @parts.buildup,
    plume: @parts.plume,
    unsplit: @parts.unsplit,
    reading: @reading,
    reported: @reported,
    declined: @declined,
    short_of_sensors: @short_of_sensors,
  }
}

pub fn Totals.empty() -> Totals { Totals {} }

pub fn Totals.new(minutes: [Minute], sensor: Sensor) -> Totals {
  claim result.sums() == sums_of(minutes, sensor)

  var totals = Totals {}
  for minute in minutes { totals.count(minute.peel(sensor)) }
  totals
}

pub fn Totals.of_peeled(peeled: [Peeled]) -> Totals {
  claim result.sums() == peeled_sums(peeled)

  var totals = Totals {}
  for one in peeled { totals.count(one) }
  totals
}

fn Totals.count(edit self, peeled: Peeled) {
  match peeled {
    :silent => return
    :unsplit(reading, shortage) => {
      @parts.unsplit += reading
      @reading += reading
      @declined += 1
      if shortage == :sensors { @short_of_sensors += 1 }
    }
    :split(layers) => {
      @parts.haze += layers.haze
      @parts.buildup += layers.buildup
      @parts.plume += layers.plume
      @reading += layers.haze + layers.buildup + layers.plume
    }
  }

  @reported += 1
}

pub fn Totals.add(edit self, other: Totals) {
  claim @sums() == (old self).sums().plus(other.sums())

  @parts.haze += other.parts.haze
  @parts.buildup += other.parts.buildup
  @parts.plume += other.parts.plume
  @parts.unsplit += other.parts.unsplit
  @reading += other.reading
  @reported += other.reported
  @declined += other.declined
  @short_of_sensors += other.short_of_sensors
}

pub fn Totals.is_any_split(self) -> Bool { @declined < @reported }

// How many readings weren't split for this reason.
pub fn Totals.declined_for(self, shortage: Shortage) -> Int {
  match shortage {
    :sensors => @short_of_sensors
    :neighborhoods => @declined - @short_of_sensors
  }
}

// The average reading, or none if the sensor never reported.
pub fn Totals.mean_reading(self) -> Size? {
  claim (result is none) == (@reported == 0)
  claim if result is some(mean) { is_nearest(mean, @reading, @reported) }

  if @reported == 0 { none } else { rounded(@reading, @reported) }
}

// The average of each part. Rounding them one by one could gain or lose a microgram, so this rounds
// the boundaries between them.
pub fn Totals.mean_parts(self) -> Parts? {
  claim (result is none) == (@reported == 0)
  claim if result is some(mean) {
    mean.haze + mean.buildup + mean.plume + mean.unsplit == (@mean_reading() else 0)
  }

  claim if @reported == 1 { result == some(@parts) }
  claim if result is some(mean) { is_mean_of(mean, @sums()) }

  // Rounding never moves a whole microgram between layers, so an empty layer stays empty.
  claim if result is some(mean) {
    is_within_one(mean.haze, @parts.haze, @reported)
      and is_within_one(mean.buildup, @parts.buildup, @reported)
      and is_within_one(mean.plume, @parts.plume, @reported)
      and is_within_one(mean.unsplit, @parts.unsplit, @reported)
  }

  if @reported == 0 { return none }
  haze_top = rounded(@parts.haze, @reported)
  buildup_top = rounded(@parts.haze + @parts.buildup, @reported)
  plume_top = rounded(@reading - @parts.unsplit, @reported)
  Parts {
    haze: haze_top,
    buildup: buildup_top - haze_top,
    plume: plume_top - buildup_top,
    unsplit: rounded(@reading, @reported) - plume_top,
  }
}

pub fn rounded(total: Size, count: Size) -> Size {
  require count > 0

  (total + count / 2) / count
}

// Whether the top of each layer is at the whole number that's nearest to its true average.
pub spec fn is_mean_of(mean: Parts, sums: Sums) -> Bool {
  is_nearest(mean.haze, sums.haze, sums.reported)
    and is_nearest(mean.haze + mean.buildup, sums.haze + sums.buildup, sums.reported)
    and is_nearest(
      mean.haze + mean.buildup + mean.plume,
      sums.haze + sums.buildup + sums.plume,
      sums.reported,
    )
    and is_nearest(
      mean.haze + mean.buildup + mean.plume + mean.unsplit,
      sums.reading,
      sums.reported,
    )
}

// Whether `mean` is the whole number that's nearest to total / count. A half goes up.
pub spec fn is_nearest(mean: Int, total: Int, count: Int) -> Bool {
  -count <= 2 * (total - mean * count) < count
}

spec fn is_within_one(mean: Int, total: Int, count: Int) -> Bool {
  -count < total - mean * count < count
}
