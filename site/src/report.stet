// All that the page says about the chosen hours of one period.
import ./advice { paid_neighborhoods }
import ./calendar { Period }
import ./days { Day, are_days_of, rank_days }
import ./district { Neighborhood, neighborhood_count, sensor_at, sensor_count }
import ./hours { Hours }
import ./minute { Minute }
import ./ranking { Average, Standing, place_among, rank }
import ./sums { pooled_sums, sums_of }
import ./tally { Tally, tally_gives_the_ranking }
import ./totals { Totals }
import ./winter { Winter }

// The mean of all a neighborhood's readings, and the place that this would have given it. It's only
// shown for contrast, since it follows every spike.
pub data PlainAverage { reading: Average, place: Int? }

// The days are in order of date, and the other lists in the district's own order.
pub data Report {
  period: Period,
  hours: Hours,
  counted_minutes: Int,  // How many are in both. All the rest is about those alone.
  standings: List<Standing>,
  plain: List<PlainAverage>,
  haze: Average,
  fallen_minutes: Int,                          // How many had a haze that disputes brought to 0.
  disputed_minutes: [Int; neighborhood_count],  // How many were split but disputed, for each.
  plumes: List<Average>,                        // Each sensor's, over the minutes that were split.
  days: List<Day>,
} where standings.size == neighborhood_count

// Whether the report's ranking and its counts are those of these minutes.
pub spec fn Report.is_about(self, minutes: [Minute]) -> Bool {
  minutes.size <= Size.max_items()
    and @counted_minutes == minutes.size
    and @standings == rank(minutes)
    and @haze.count == minutes.count(minute => minute.haze is not none)
    and @fallen_minutes == minutes.count(minute => minute.has_fallen_haze())
    and every row, count in @disputed_minutes {
      count == minutes.count(minute => minute.is_disputed(Neighborhood.all[row]))
    }
}

// It's none until the whole period has been invented.
pub fn report_on(winter: Winter, period: Period, hours: Hours) -> Report? {
  spec counted = winter.counted(period, hours)
  claim (result is none) == (period.end > winter.minutes.size)
  claim if result is some(report) {
    report.period == period and report.hours == hours and report.is_about(counted)
  }

  claim if result is some(report) {
    report.plain.size == Neighborhood.all.size and every row, plain in report.plain {
      pool = pooled_sums(counted, Neighborhood.all[row].sensors())
      plain.reading.total == pool.reading and plain.reading.count == pool.reported
    }
  }

  claim if result is some(report) { has_plain_places(report.plain) }
  claim if result is some(report) {
    are_days_of(report.days, winter.minutes, hours.whole_runs(period))
  }

  claim if result is some(report) {
    report.haze.total == counted.sum(minute => Int(minute.haze else 0))
      and report.plumes.size == sensor_count
      and every index, plume in report.plumes {
        sums = sums_of(counted, sensor_at(index))
        plume.total == sums.plume and plume.count == sums.reported - sums.declined
      }
  }

  if not winter.has(period) { return none }
  tally = Tally(winter.minutes, period, hours)
  totals = all_totals(winter, period, hours)
  readings = Neighborhood.all.map(area => pooled_reading(totals, area))
  proof tally_gives_the_ranking(tally, counted)
  prove every row, reading in readings {
    pool = pooled_sums(counted, Neighborhood.all[row].sensors())
    reading.total == pool.reading and reading.count == pool.reported
  } by {
    readings_are_pooled(totals, counted, Neighborhood.all[row])
  }

  Report {
    period,
    hours,
    counted_minutes: tally.length,
    standings: tally.standings(),
    plain: with_places(readings),
    haze: tally.haze,
    fallen_minutes: tally.fallen_minutes,
    disputed_minutes: tally.disputed_minutes,
    plumes: totals.map(average_plume),
    days: rank_days(winter.minutes, period, hours),
  }
}

// Each sensor's, in the order of `all_sensors`.
fn all_totals(winter: Winter, period: Period, hours: Hours) -> List<Totals> {
  require winter.has(period)
  claim are_totals_of(result, winter.counted(period, hours))

  var totals = List<Totals>()
  for index in 0..sensor_count {
    totals.push(winter.counted_totals(sensor_at(index), period, hours))
  }

  totals
}

spec fn are_totals_of(totals: [Totals], minutes: [Minute]) -> Bool {
  totals.size == sensor_count
    and every index, own in totals { own.sums() == sums_of(minutes, sensor_at(index)) }
}

fn average_plume(totals: Totals) -> Average {
  Average { total: totals.parts.plume, count: totals.reported - totals.declined }
}

fn pooled_reading(totals: [Totals], area: Neighborhood) -> Average {
  Average {
    total: area.sensors().sum(sensor => Int(totals[sensor.index()].reading)),
    count: area.sensors().sum(sensor => Int(totals[sensor.index()].reported)),
  }
}

proof fn readings_are_pooled(totals: [Totals], minutes: [Minute], area: Neighborhood) {
  require are_totals_of(totals, minutes)

  spec pool = pooled_sums(minutes, area.sensors())
  claim if pooled_reading(totals, area) returns reading {
    reading.total == pool.reading and reading.count == pool.reported
  }

  prove every sensor in area.sensors() { totals[sensor.index()].sums() == sums_of(minutes, sensor) }
}

// A plain average makes do with a single reading, so it's given no length to cover.
fn with_places(averages: [Average]) -> List<PlainAverage> {
  claim identical(result.map(plain => plain.reading), averages)
  claim has_plain_places(result)

  averages.map(reading => PlainAverage { reading, place: place_among(reading, averages, 0) })
}

pub spec fn has_plain_places(all: [PlainAverage]) -> Bool {
  every plain in all {
    plain.place == place_among(plain.reading, all.map(rival => rival.reading), 0)
  }
}

// A neighborhood's places by a plain average, and by its own smoke.
pub data Places { plain: Int?, own: Int? }

// This needs no totals, which the winter doesn't keep for the minutes that a stove has replaced.
pub fn places_of(area: Neighborhood, minutes: [Minute]) -> Places {
  claim result.own == rank(minutes)[Int(area)].place

  plain = with_places(Neighborhood.all.map(one => average_reading(minutes, one)))
  Places { plain: plain[Int(area)].place, own: rank(minutes)[Int(area)].place }
}

fn average_reading(minutes: [Minute], area: Neighborhood) -> Average {
  var average = Average {}
  for minute in minutes {
    for reading in minute.readings[Int(area)] {
      average.total += reading else continue
      average.count += 1
    }
  }

  average
}

pub fn Report.is_ranked(self, area: Neighborhood) -> Bool { @standings[Int(area)].is_ranked() }

pub fn Report.unranked(self) -> List<Neighborhood> {
  Neighborhood.all.filter(area => not @is_ranked(area))
}

pub fn Report.split_minutes(self, area: Neighborhood) -> Int { @standings[Int(area)].buildup.count }

// The Split figure. It's rounded down, so that 100% means every minute that counts.
pub fn Report.percent_split(self, area: Neighborhood) -> Int? {
  if @counted_minutes == 0 { none } else { 100 * @split_minutes(area) / @counted_minutes }
}

// Those that a plain average would have paid for, and the ranking doesn't. One that can't be ranked
// is left out, since the plain average may be right about it.
pub fn Report.wrongly_blamed(self, budget: Size) -> List<Neighborhood> {
  by_plain_average = Neighborhood.all.map(neighborhood => {
    plain = @plain[Int(neighborhood)]
    Standing { neighborhood, buildup: plain.reading, place: plain.place }
  })

  (blamed, paid) =
    (paid_neighborhoods(by_plain_average, budget), paid_neighborhoods(@standings, budget))
  Neighborhood.all.filter(area => { blamed.has(area) and not paid.has(area) and @is_ranked(area) })
}
