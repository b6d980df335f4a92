// All that the page says about one period.
import ./advice { paid_for }
import ./calendar { Period }
import ./district { Neighborhood, all_sensors }
import ./minute { Minute }
import ./ranking { Average, Standing, place_among, rank }
import ./sums { pooled_sums }
import ./totals { Totals }
import ./winter { Winter }

// The mean of all a neighborhood's readings, and the place that this would have given it. It's only
// shown for contrast, since it follows every spike.
pub data PlainAverage { reading: Average, place: Int? }

// The lists are in the district's own order.
pub data Report {
  period: Period,
  standings: List<Standing>,
  plain: List<PlainAverage>,
  haze: Average,
  fallen_minutes: Int,    // How many had a haze that disagreement brought to 0.
  plumes: List<Average>,  // Each sensor's, over the minutes that were split.
}

// Whether the report's ranking and its counts are those of these minutes.
pub spec fn Report.is_about(self, minutes: [Minute]) -> Bool {
  @period.length() == minutes.size
    and @standings == rank(minutes)
    and @haze.count == minutes.count(minute => minute.haze is not none)
    and @fallen_minutes == minutes.count(minute => minute.has_fallen_haze())
}

// It's none until the whole period has been invented.
pub fn report_on(winter: Winter, period: Period) -> Report? {
  claim (result is none) == (period.end > winter.minutes.size)
  claim if result is some(report) {
    report.period == period and report.is_about(winter.minutes[period.start..period.end])
  }

  if not winter.has(period) { return none }
  minutes = winter.minutes[period.start..period.end]
  Report {
    period,
    standings: rank(minutes),
    plain: plain_averages(winter, period),
    haze: average_haze(minutes),
    fallen_minutes: minutes.count(minute => minute.has_fallen_haze()),
    plumes: all_sensors.map(sensor => average_plume(winter.totals(sensor, period))),
  }
}

fn average_haze(minutes: [Minute]) -> Average {
  Average {
    total: minutes.sum(minute => Int(minute.haze else 0)),
    count: minutes.count(minute => minute.haze is not none),
  }
}

fn average_plume(totals: Totals) -> Average {
  Average { total: totals.parts.plume, count: totals.reported - totals.declined }
}

fn plain_averages(winter: Winter, period: Period) -> List<PlainAverage> {
  claim result.size == Neighborhood.all.size
  claim every row, plain in result {
    pool = pooled_sums(winter.during(period), Neighborhood.all[row].sensors())
    plain.reading.total == pool.reading and plain.reading.count == pool.reported
  }

  averages = Neighborhood.all.map(neighborhood => {
    pool = winter.pooled(neighborhood.sensors(), period)
    Average { total: pool.reading, count: pool.reported }
  })

  // A plain average makes do with a single reading, so it's given no length to cover.
  averages.map(reading => PlainAverage { reading, place: place_among(reading, averages, 0) })
}

pub fn Report.is_ranked(self, area: Neighborhood) -> Bool {
  @standings[Int(area)].place is not none
}

// The Split figure. It's rounded down, so that 100% means every minute.
pub fn Report.percent_split(self, standing: Standing) -> Int {
  100 * standing.buildup.count / @period.length()
}

// Those that a plain average would have paid for, and the ranking doesn't. One that can't be ranked
// is left out, since the plain average may be right about it.
pub fn Report.wrongly_blamed(self, budget: Size) -> List<Neighborhood> {
  by_plain_average = Neighborhood.all.map(neighborhood => {
    plain = @plain[Int(neighborhood)]
    Standing { neighborhood, buildup: plain.reading, place: plain.place }
  })

  (blamed, paid) = (paid_for(by_plain_average, budget), paid_for(@standings, budget))
  Neighborhood.all.filter(area => { blamed.has(area) and not paid.has(area) and @is_ranked(area) })
}
