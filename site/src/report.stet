// All that the page says about the chosen hours of one period.
import ./advice { paid_for }
import ./calendar { Period }
import ./days { Day, rank_days }
import ./district { Neighborhood, all_sensors }
import ./hours { Hours }
import ./minute { Minute }
import ./ranking { Average, Standing, place_among, rank }
import ./sums { pooled_sums }
import ./tally { Tally }
import ./totals { Totals }
import ./winter { Winter }

// The mean of all a neighborhood's readings, and the place that this would have given it. It's only
// shown for contrast, since it follows every spike.
pub data PlainAverage { reading: Average, place: Int? }

// The days are in order of date, and the other lists in the district's own order.
pub data Report {
  period: Period,
  hours: Hours,
  counted_minutes: Int,  // How many are in both. All the rest is about those alone.
  standings: List<Standing>,
  plain: List<PlainAverage>,
  haze: Average,
  fallen_minutes: Int,    // How many had a haze that disagreement brought to 0.
  plumes: List<Average>,  // Each sensor's, over the minutes that were split.
  days: List<Day>,
}

// Whether the report's ranking and its counts are those of these minutes.
pub spec fn Report.is_about(self, minutes: [Minute]) -> Bool {
  @counted_minutes == minutes.size
    and @standings == rank(minutes)
    and @haze.count == minutes.count(minute => minute.haze is not none)
    and @fallen_minutes == minutes.count(minute => minute.has_fallen_haze())
}

// It's none until the whole period has been invented.
pub fn report_on(winter: Winter, period: Period, hours: Hours) -> Report? {
  claim (result is none) == (period.end > winter.minutes.size)
  claim if result is some(report) {
    report.period == period
      and report.hours == hours
      and report.is_about(hours.pick(winter.minutes[period.start..period.end], period))
  }

  claim if result is some(report) {
    every row, plain in report.plain {
      pool = pooled_sums(
        hours.pick(winter.minutes[period.start..period.end], period),
        Neighborhood.all[row].sensors(),
      )
      plain.reading.total == pool.reading and plain.reading.count == pool.reported
    }
  }

  if not winter.has(period) { return none }
  tally = Tally(winter.minutes, period, hours)
  totals = all_sensors.map(sensor => winter.counted_totals(sensor, period, hours))
  Report {
    period,
    hours,
    counted_minutes: tally.length,
    standings: tally.standings(),
    plain: plain_averages(totals),
    haze: tally.haze,
    fallen_minutes: tally.fallen_minutes,
    plumes: totals.map(average_plume),
    days: rank_days(winter.minutes, period, hours),
  }
}

fn average_plume(totals: Totals) -> Average {
  Average { total: totals.parts.plume, count: totals.reported - totals.declined }
}

// There are totals for each of `all_sensors`.
fn plain_averages(totals: [Totals]) -> List<PlainAverage> {
  claim result.size == Neighborhood.all.size
  claim every row, plain in result {
    sensors = Neighborhood.all[row].sensors()
    plain.reading.total == sensors.sum(sensor => Int(totals[sensor.index()].reading))
      and plain.reading.count == sensors.sum(sensor => Int(totals[sensor.index()].reported))
  }

  averages = Neighborhood.all.map(neighborhood => {
    var pool = Totals.empty()
    for sensor in neighborhood.sensors() { pool.add(totals[sensor.index()]) }
    Average { total: pool.reading, count: pool.reported }
  })

  with_places(averages)
}

// A plain average makes do with a single reading, so it's given no length to cover.
fn with_places(averages: [Average]) -> List<PlainAverage> {
  averages.map(reading => PlainAverage { reading, place: place_among(reading, averages, 0) })
}

// A neighborhood's places by a plain average, and by its own smoke.
pub data Places { plain: Int?, own: Int? }

// This needs no totals, which the winter doesn't keep for the minutes that a stove has replaced.
pub fn places_of(area: Neighborhood, minutes: [Minute]) -> Places {
  claim result.own == rank(minutes)[Int(area)].place

  plain = with_places(Neighborhood.all.map(one => average_reading(minutes, one)))
  Places { plain: plain[Int(area)].place, own: rank(minutes)[Int(area)].place }
}

fn average_reading(minutes: [Minute], area: Neighborhood) -> Average {
  var average = Average {}
  for minute in minutes {
    for reading in minute.readings[Int(area)] {
      average.total += reading else continue
      average.count += 1
    }
  }

  average
}

pub fn Report.is_ranked(self, area: Neighborhood) -> Bool {
  @standings[Int(area)].place is not none
}

// The Split figure. It's rounded down, so that 100% means every minute that counts.
pub fn Report.percent_split(self, standing: Standing) -> Int? {
  if @counted_minutes == 0 { none } else { 100 * standing.buildup.count / @counted_minutes }
}

// Those that a plain average would have paid for, and the ranking doesn't. One that can't be ranked
// is left out, since the plain average may be right about it.
pub fn Report.wrongly_blamed(self, budget: Size) -> List<Neighborhood> {
  by_plain_average = Neighborhood.all.map(neighborhood => {
    plain = @plain[Int(neighborhood)]
    Standing { neighborhood, buildup: plain.reading, place: plain.place }
  })

  (blamed, paid) = (paid_for(by_plain_average, budget), paid_for(@standings, budget))
  Neighborhood.all.filter(area => { blamed.has(area) and not paid.has(area) and @is_ranked(area) })
}
