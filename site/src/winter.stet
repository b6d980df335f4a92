// Holds the winter's minutes, with totals by the quarter hour so that any zoom is quick to draw.
import ./calendar { Period }
import ./district { Sensor, sensor_at, sensor_count }
import ./hours { Hours, reached, stretch_counts }
import ./minute { Minute, Shortage }
import ./sums { Sums, pooled_sums, sums_join, sums_of }
import ./totals { Totals }

pub const quarter_hour = 15

// `quarters` has a list for each sensor, with the totals of every quarter hour that's complete.
pub type Winter { pub readonly minutes: List<Minute>, quarters: List<List<Totals>> }
  claim @quarters.size == sensor_count
  claim every index, row in @quarters {
    row.size == @minutes.size / quarter_hour and is_fresh(row, row.size, @minutes, index)
  }

// Whether the first few totals in a sensor's row are those of their minutes.
spec fn is_fresh(row: [Totals], count: Int, minutes: [Minute], index: Int) -> Bool {
  every quarter in 0..count { row[quarter].sums() == quarter_sums(minutes, quarter, index) }
}

// The same for a whole row, apart from a stretch that has yet to be added up again.
spec fn is_fresh_but(row: [Totals], from: Int, to: Int, minutes: [Minute], index: Int) -> Bool {
  row.size == minutes.size / quarter_hour and every quarter in 0..row.size {
    from <= quarter < to or row[quarter].sums() == quarter_sums(minutes, quarter, index)
  }
}

spec fn quarter_sums(minutes: [Minute], quarter: Int, index: Int) -> Sums {
  sums_of(minutes[quarter * quarter_hour..(quarter + 1) * quarter_hour], sensor_at(index))
}

pub fn Winter.new() -> Winter {
  claim result.minutes.is_empty()

  Winter { minutes: [], quarters: List.filled_by(sensor_count, _ => []) }
}

pub fn Winter.append(edit self, take minutes: List<Minute>) {
  claim @minutes == old @minutes + old minutes

  first = @minutes.size / quarter_hour
  @minutes.append(minutes)
  for quarter in first..@minutes.size / quarter_hour {
    for index in 0..sensor_count {
      invariant every at, row in @quarters {
        row.size == (if at < index { quarter + 1 } else { quarter })
          and is_fresh(row, row.size, @minutes, at)
      }

      @quarters[index].push(add_up(@minutes, quarter, sensor_at(index)))
    }
  }
}

// Puts these minutes in place of as many from `start` on.
pub fn Winter.overwrite(edit self, start: Int, minutes: [Minute]) {
  require 0 <= start <= @minutes.size - minutes.size
  claim @minutes == (old @minutes)[..start] + minutes + (old @minutes)[start + minutes.size..]

  for at, minute in minutes { @minutes[start + at] = minute }
  last = min((start + minutes.size).ceil_div(quarter_hour), @minutes.size / quarter_hour)

  // The quarter hours that aren't added up again have the minutes that they had.
  prove every quarter in 0..@minutes.size / quarter_hour {
    start / quarter_hour <= quarter < last
      or identical(
        @minutes[quarter * quarter_hour..(quarter + 1) * quarter_hour],
        (old @minutes)[quarter * quarter_hour..(quarter + 1) * quarter_hour],
      )
  }

  for quarter in start / quarter_hour..last {
    // Only the quarter hours from this one up to `last` have yet to be added up again.
    invariant every at, row in @quarters { is_fresh_but(row, quarter, last, @minutes, at) }

    for index in 0..sensor_count {
      // The sensors that are done are fresh for one more quarter hour than the rest.
      invariant every at, row in @quarters {
        is_fresh_but(row, if at < index { quarter + 1 } else { quarter }, last, @minutes, at)
      }

      @quarters[index][quarter] = add_up(@minutes, quarter, sensor_at(index))
    }
  }
}

fn add_up(minutes: [Minute], quarter: Int, sensor: Sensor) -> Totals {
  Totals(minutes[quarter * quarter_hour..(quarter + 1) * quarter_hour], sensor)
}

// The winter is invented a piece at a time, so the end of a period may not have come yet.
pub fn Winter.has(self, period: Period) -> Bool { period.end <= @minutes.size }

// As much of the period as has come.
pub spec fn Winter.during(self, period: Period) -> [Minute] {
  @minutes[min(period.start, @minutes.size)..min(period.end, @minutes.size)]
}

// Those of them that are in these hours.
pub spec fn Winter.counted(self, period: Period, hours: Hours) -> [Minute] {
  hours.counted(@during(period), period.start)
}

// A sensor's totals over as much of the period as has come.
pub fn Winter.totals(self, sensor: Sensor, period: Period) -> Totals {
  claim result.sums() == sums_of(@during(period), sensor)

  end = min(period.end, @minutes.size)
  start = min(period.start, end)
  (first, last) = (start.ceil_div(quarter_hour), end / quarter_hour)
  if first >= last { return Totals(@minutes[start..end], sensor) }

  var totals = Totals(@minutes[start..first * quarter_hour], sensor)
  for done, quarter in @quarters[sensor.index()][first..last] {
    invariant totals.sums() == sums_of(@minutes[start..(first + done) * quarter_hour], sensor)

    spec middle = (first + done) * quarter_hour
    proof sums_join(@minutes, start, middle, middle + quarter_hour, sensor)
    totals.add(quarter)
  }

  proof sums_join(@minutes, start, last * quarter_hour, end, sensor)
  totals.add(Totals(@minutes[last * quarter_hour..end], sensor))
  totals
}

// The same for just the minutes that are in these hours.
pub fn Winter.counted_totals(self, sensor: Sensor, period: Period, hours: Hours) -> Totals {
  claim result.sums() == sums_of(@counted(period, hours), sensor)

  var totals = Totals.empty()
  runs = hours.runs(period)
  for done, run in runs {
    invariant totals.sums()
      == sums_of(@counted_to(period, hours, reached(period.start, runs, done)), sensor)

    proof stretch_adds_up(self, period, hours, reached(period.start, runs, done), run.start, false)
    proof stretch_adds_up(self, period, hours, run.start, run.end, true)
    totals.add(@totals(sensor, run))
  }

  proof stretch_adds_up(
    self,
    period,
    hours,
    reached(period.start, runs, runs.size),
    period.end,
    false,
  )
  totals
}

// The counted minutes that have come, as far as this one.
spec fn Winter.counted_to(self, period: Period, hours: Hours, end: Int) -> [Minute] {
  hours.counted(@during(period)[..min(end - period.start, @during(period).size)], period.start)
}

// A stretch in the hours adds as much of it as has come, and one outside them adds nothing.
proof fn stretch_adds_up(
  winter: Winter,
  period: Period,
  hours: Hours,
  from: Int,
  to: Int,
  is_inside: Bool,
) {
  require period.start <= from <= to <= period.end, hours.is_stretch(from, to, is_inside)

  spec before = winter.counted_to(period, hours, from)
  spec known = winter.minutes.size
  claim identical(
    winter.counted_to(period, hours, to),
    if is_inside { before + winter.minutes[min(from, known)..min(to, known)] } else { before },
  )

  // The part that has come is a stretch too.
  if from < known {
    (first, last) = (from - period.start, min(to, known) - period.start)
    stretch_counts(hours, winter.during(period), period.start, first, last, is_inside)
  }
}

// The totals of several sensors together.
pub fn Winter.pooled(self, sensors: [Sensor], period: Period) -> Totals {
  claim result.sums() == pooled_sums(@during(period), sensors)

  var pool = Totals.empty()
  for sensor in sensors { pool.add(@totals(sensor, period)) }
  pool
}

// Each reason's count is that of the sensor's counted readings that weren't split for that reason.
pub proof fn reasons_are_counted(
  winter: Winter,
  sensor: Sensor,
  period: Period,
  hours: Hours,
  shortage: Shortage,
) {
  claim if winter.counted_totals(sensor, period, hours) returns totals {
    totals.declined_for(shortage) == winter.counted(period, hours)
      .count(minute => minute.peel(sensor) is :unsplit(_, why) and why == shortage)
  }
}
