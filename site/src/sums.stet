// What a sensor's totals should be, said the slow and obvious way. Only claims use this.
import ./district { Sensor }
import ./minute { Minute, Peeled }

pub spec data Sums {
  haze: Int,
  buildup: Int,
  plume: Int,
  unsplit: Int,
  reading: Int,
  reported: Int,
  declined: Int,
  short_of_sensors: Int,
}

pub spec fn sums_of(minutes: [Minute], sensor: Sensor) -> Sums {
  Sums {
    haze: minutes.sum(minute => if minute.peel(sensor) is :split(layers) {
      Int(layers.haze)
    } else {
      0
    }),
    buildup: minutes.sum(minute => if minute.peel(sensor) is :split(layers) {
      Int(layers.buildup)
    } else {
      0
    }),
    plume: minutes.sum(minute => if minute.peel(sensor) is :split(layers) {
      Int(layers.plume)
    } else {
      0
    }),
    unsplit: minutes.sum(minute => if minute.peel(sensor) is :unsplit(whole, _) {
      Int(whole)
    } else {
      0
    }),
    reading: minutes.sum(minute => Int(minute.reading(sensor) else 0)),
    reported: minutes.count(minute => minute.reading(sensor) is not none),
    declined: minutes.count(minute => minute.peel(sensor) is :unsplit(_, _)),
    short_of_sensors: minutes.count(minute => minute.peel(sensor) is :unsplit(_, :sensors)),
  }
}

// The same for smoke that has already been peeled, as estimates are.
pub spec fn peeled_sums(peeled: [Peeled]) -> Sums {
  haze = peeled.sum(one => if one is :split(layers) { Int(layers.haze) } else { 0 })
  buildup = peeled.sum(one => if one is :split(layers) { Int(layers.buildup) } else { 0 })
  plume = peeled.sum(one => if one is :split(layers) { Int(layers.plume) } else { 0 })
  unsplit = peeled.sum(one => if one is :unsplit(whole, _) { Int(whole) } else { 0 })
  Sums {
    haze,
    buildup,
    plume,
    unsplit,
    reading: haze + buildup + plume + unsplit,
    reported: peeled.count(one => one is not :silent),
    declined: peeled.count(one => one is :unsplit(_, _)),
    short_of_sensors: peeled.count(one => one is :unsplit(_, :sensors)),
  }
}

pub spec fn pooled_sums(minutes: [Minute], sensors: [Sensor]) -> Sums {
  Sums {
    haze: sensors.sum(sensor => sums_of(minutes, sensor).haze),
    buildup: sensors.sum(sensor => sums_of(minutes, sensor).buildup),
    plume: sensors.sum(sensor => sums_of(minutes, sensor).plume),
    unsplit: sensors.sum(sensor => sums_of(minutes, sensor).unsplit),
    reading: sensors.sum(sensor => sums_of(minutes, sensor).reading),
    reported: sensors.sum(sensor => sums_of(minutes, sensor).reported),
    declined: sensors.sum(sensor => sums_of(minutes, sensor).declined),
    short_of_sensors: sensors.sum(sensor => sums_of(minutes, sensor).short_of_sensors),
  }
}

pub spec fn Sums.plus(self, other: Sums) -> Sums {
  Sums {
    haze: @haze + other.haze,
    buildup: @buildup + other.buildup,
    plume: @plume + other.plume,
    unsplit: @unsplit + other.unsplit,
    reading: @reading + other.reading,
    reported: @reported + other.reported,
    declined: @declined + other.declined,
    short_of_sensors: @short_of_sensors + other.short_of_sensors,
  }
}

// A stretch of minutes can be added up in two pieces.
pub proof fn sums_join(minutes: [Minute], start: Int, middle: Int, end: Int, sensor: Sensor) {
  require 0 <= start <= middle <= end <= minutes.size
  claim sums_of(minutes[start..end], sensor)
    == sums_of(minutes[start..middle], sensor).plus(sums_of(minutes[middle..end], sensor))
}
