// Bridges a sensor's short silences with straight lines. The estimates are worked out as they're
// needed and never stored, so nothing that reads the minutes can take one for a reading.
import ./agreement { Smoke }
import ./calendar { Period }
import ./district { Sensor }
import ./minute { Minute, Peeled }
import ./sums { peeled_sums }
import ./totals { Totals, is_nearest, rounded }

// The most silent minutes in a row that are bridged.
const longest_gap = 120

// The readings on either side of a gap: `before` in the minute `from`, and `after` in `to`.
pub data Bridge { from: Size, before: Smoke, to: Size, after: Smoke } where from < to

// The bridge that spans the whole period, if there is one.
pub fn bridge_over(minutes: [Minute], sensor: Sensor, period: Period) -> Bridge? {
  claim if result is some(bridge) {
    is_short_gap(minutes, sensor, bridge.from, bridge.to)
      and bridge.from < period.start
      and period.end <= bridge.to
      and minutes[bridge.from].reading(sensor) == some(bridge.before)
      and minutes[bridge.to].reading(sensor) == some(bridge.after)
  }

  // No short gap is left empty.
  claim if result is none {
    every from in 0..period.start {
      every to in period.end..minutes.size { not is_short_gap(minutes, sensor, from, to) }
    }
  }

  if period.length() > longest_gap or period.end >= minutes.size { return none }
  (from, before) = try last_reading(minutes, sensor, period.end - longest_gap - 1, period.end)
  if from >= period.start { return none }
  for to in period.end..min(from + longest_gap + 2, minutes.size) {
    if minutes[to].reading(sensor) is some(after) { return Bridge { from, before, to, after } }
  }

  none
}

// The sensor's last reading from `start` up to `end`, with its minute.
fn last_reading(minutes: [Minute], sensor: Sensor, start: Int, end: Int) -> (Int, Smoke)? {
  for at in reverse max(0, start)..end {
    if minutes[at].reading(sensor) is some(reading) { return (at, reading) }
  }

  none
}

// Whether the sensor read at both of these minutes, and was silent for 120 or fewer in between.
pub spec fn is_short_gap(minutes: [Minute], sensor: Sensor, from: Int, to: Int) -> Bool {
  0 <= from < to < minutes.size
    and to - from - 1 <= 120
    and minutes[from].reading(sensor) is not none
    and minutes[to].reading(sensor) is not none
    and every at in from + 1..to { minutes[at].reading(sensor) is none }
}

// The height of the line at this minute, to the nearest whole number. A half goes up.
pub fn Bridge.estimate(self, at: Int) -> Smoke {
  require @from < at < @to
  claim is_nearest(result - @before, (@after - @before) * (at - @from), @to - @from)
  claim min(@before, @after) <= result <= max(@before, @after)

  rounded(@before * (@to - at) + @after * (at - @from), @to - @from)
}

// The estimate for each minute of a period that the bridge spans, peeled into its layers.
pub fn Bridge.peel(self, minutes: [Minute], sensor: Sensor, period: Period) -> List<Peeled> {
  require @from < period.start, period.end <= @to < minutes.size
  claim result.size == period.length()
  claim every at in period.start..period.end {
    result[at - period.start] == minutes[at].peel_smoke(@estimate(at), sensor.neighborhood)
  }

  List.filled_by(period.length(), passed => {
    at = period.start + passed
    minutes[at].peel_smoke(@estimate(at), sensor.neighborhood)
  })
}

// The totals of a period's estimates, or none unless it lies in a bridged gap.
pub fn estimated_totals(minutes: [Minute], sensor: Sensor, period: Period) -> Totals? {
  claim (result is none) == (bridge_over(minutes, sensor, period) is none)
  claim if result is some(totals) and bridge_over(minutes, sensor, period) is some(bridge) {
    totals.sums() == peeled_sums(bridge.peel(minutes, sensor, period))
  }

  // However many are averaged, they stay between the two readings that the bridge joins.
  claim if result is some(totals) and bridge_over(minutes, sensor, period) is some(bridge) {
    totals.mean_reading() is some(mean)
      and min(bridge.before, bridge.after) <= mean <= max(bridge.before, bridge.after)
  }

  // An estimate never takes the place of anything that the sensor really read.
  claim if result is not none {
    minutes[period.start..period.end].all(minute => minute.reading(sensor) is none)
  }

  bridge = try bridge_over(minutes, sensor, period)
  peeled = bridge.peel(minutes, sensor, period)
  proof sum_lies_between(peeled, min(bridge.before, bridge.after), max(bridge.before, bridge.after))
  Totals.of_peeled(peeled)
}

proof fn sum_lies_between(peeled: [Peeled], low: Int, high: Int) {
  require every one in peeled {
    match one {
      :silent => false
      :unsplit(whole, _) => low <= whole <= high
      :split(layers) => low <= layers.haze + layers.buildup + layers.plume <= high
    }
  }

  claim peeled_sums(peeled).reported == peeled.size
  claim low * peeled.size <= peeled_sums(peeled).reading <= high * peeled.size

  if peeled.size > 0 { sum_lies_between(peeled[..peeled.size - 1], low, high) }
}
