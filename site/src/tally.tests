import ./examples { FewDays, changeable }
import ./ranking { rank }
import ./slow_models { by_the_clock }

test "one pass finds what the plain rules do" (seed: u8, days: FewDays, hours: Hours) {
  minutes = changeable(seed, days.period().end)
  tally = Tally(minutes, days.period(), hours)
  counted = by_the_clock(minutes, days.period(), hours.start, hours.end)
  hazes = counted.filter_map(minute => minute.haze)
  expect tally.length == counted.size and tally.standings() == rank(counted)
  expect tally.haze == Average { total: hazes.sum(haze => Int(haze)), count: hazes.size }
  expect tally.fallen_minutes == counted.count(minute => minute.has_fallen_haze())
  expect tally.disputed_minutes[..]
    == Neighborhood.all.map(area => counted.count(minute => minute.is_disputed(area)))
}
