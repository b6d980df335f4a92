// Holds the winter's minutes, with totals by the quarter hour so that any zoom is quick to draw.
import ./calendar { Period }
import ./district { Sensor, all_sensors }
import ./minute { Minute }
import ./totals { Totals }

pub const quarter_hour = 15

// `quarters` has a list for each sensor, with the totals of every quarter hour that's complete.
pub type Winter { pub readonly minutes: List<Minute>, quarters: List<List<Totals>> }

pub fn Winter.new() -> Winter { Winter { minutes: [], quarters: all_sensors.map(_ => []) } }

pub fn Winter.append(edit self, take minutes: List<Minute>) {
  first = @minutes.size / quarter_hour
  @minutes.append(minutes)
  for quarter in first..@minutes.size / quarter_hour {
    for index, sensor in all_sensors { @quarters[index].push(@add_up(quarter, sensor)) }
  }
}

// Puts these minutes in place of as many from `start` on.
pub fn Winter.overwrite(edit self, start: Int, minutes: [Minute]) {
  for at, minute in minutes { @minutes[start + at] = minute }
  last = min((start + minutes.size).ceil_div(quarter_hour), @minutes.size / quarter_hour)
  for quarter in start / quarter_hour..last {
    for index, sensor in all_sensors { @quarters[index][quarter] = @add_up(quarter, sensor) }
  }
}

fn Winter.add_up(self, quarter: Int, sensor: Sensor) -> Totals {
  Totals(@minutes[quarter * quarter_hour..(quarter + 1) * quarter_hour], sensor)
}

// The winter is invented a piece at a time, so the end of a period may not have come yet.
pub fn Winter.has(self, period: Period) -> Bool { period.end <= @minutes.size }

// A sensor's totals over as much of the period as has come.
pub fn Winter.totals(self, sensor: Sensor, period: Period) -> Totals {
  end = min(period.end, @minutes.size)
  start = min(period.start, end)
  (first, last) = (start.ceil_div(quarter_hour), end / quarter_hour)
  if first >= last { return Totals(@minutes[start..end], sensor) }

  var totals = Totals(@minutes[start..first * quarter_hour], sensor)
  for quarter in @quarters[sensor.index()][first..last] { totals.add(quarter) }
  totals.add(Totals(@minutes[last * quarter_hour..end], sensor))
  totals
}

// The totals of several sensors together.
pub fn Winter.pooled(self, sensors: [Sensor], period: Period) -> Totals {
  var pool = Totals.empty()
  for sensor in sensors { pool.add(@totals(sensor, period)) }
  pool
}
