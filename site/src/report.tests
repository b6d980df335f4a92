import ./agreement { Smoke }
import ./calendar { period_near }
import ./examples {
  Episode, FewDays, changeable, even, report_of, winter_of, with_reading, with_row,
}
import ./hours { all_day }
import ./slow_models { by_the_clock }

test "a plume at one sensor fools the plain average, and not the ranking" {
  calm = even([100, 100, 200, 120, 150, 100])
  plumed = with_reading(calm, :zakh, 0, 1120)
  winter = winter_of([even([900, 100, 100, 100, 100, 100]), calm, plumed])

  report = report_on(winter, period_near(1, 2), all_day) else panic("the winter has that period")
  expect report.standings.map(standing => standing.place) == [4, 4, 1, 3, 2, 4]
  expect report.plain[3] == PlainAverage { reading: Average { total: 2200, count: 10 }, place: 1 }
  expect report.haze.value() == some(100.0) and report.plumes[15].value() == some(500.0)
  expect report.wrongly_blamed(2) == [:zakh] and report.wrongly_blamed(3).is_empty()
  expect report_on(winter, period_near(1, 3), all_day) is none
}

// The report on a minute with these levels, and a plume this high at one sensor of each row.
fn report_with(levels: [Smoke?; 6], plumes: [Int]) -> Report {
  var minute = even(levels)
  for row, area in Neighborhood.all {
    minute = with_reading(minute, area, 0, levels[row].map(level => Smoke(level + plumes[row])))
  }

  report_of([minute])
}

test "a plain average wouldn't have paid for a tie that the money doesn't cover" {
  report = report_with([100, 100, 200, 120, 100, 100], [0, 0, 0, 400, 0, 0])
  expect report.plain.map(plain => plain.place) == [3, 3, 1, 1, 3, 3]
  expect report.wrongly_blamed(1).is_empty()
}

test "a plain average would have paid for a neighborhood that adds nothing" {
  report = report_with([100, 100, 200, 100, 100, 100], [0, 0, 0, 400, 0, 0])
  expect report.wrongly_blamed(2) == [:zakh]
}

// With so few values, most cases have ties. Two rows are always clean, so the haze is 100.
type Few = Int where 0 <= it <= 2
type Money = Int where 1 <= it <= 3

test "it names those that only a plain average pays for" (
  adds: [Few; 4],
  plumes: [Few; 4],
  budget: Money,
) {
  (own, spikes) = (adds.map(add => Int(add)) + [0, 0], plumes.map(plume => Int(plume)) + [0, 0])
  var levels: [Smoke?; 6] = [100; 6]
  for row, add in own { levels[row] = Smoke(100 + 100 * add) }
  report = report_with(levels, spikes.map(spike => 500 * spike))
  plain = List.filled_by(6, row => 1 + own[row] + spikes[row])
  expect report.wrongly_blamed(budget) == Neighborhood.all.filter(area => {
    is_paid(plain, Int(area), budget) and not is_paid(own, Int(area), budget)
  })
}

fn is_paid(scores: [Int], row: Int, budget: Int) -> Bool {
  scores[row] > 0 and scores.count(score => score >= scores[row]) <= budget
}

test "a neighborhood that can't be ranked isn't said to be wrongly blamed" {
  usual = even([100, 100, 200, 100, 100, 100])
  report = report_of([with_row(usual, :zakh, [500, 500, none, none, none])])
  expect report.plain[3].place == some(1) and report.wrongly_blamed(1).is_empty()
}

test "a report on some hours is that of a winter with no other minutes" (
  seed: u8,
  days: FewDays,
  hours: Hours,
) {
  set_time_limit(2m)
  period = days.period()
  winter = winter_of(changeable(seed, period.end))
  report = report_on(winter, period, hours) else panic("the winter has that period")
  counted = by_the_clock(winter.minutes, period, hours.start, hours.end)
  if counted.is_empty() {
    expect report.counted_minutes == 0 and report.haze.value() is none
    expect report.standings.all(standing => standing.place is none)
    expect report.plain.all(plain => plain.place is none)
  } else {
    expect report == Report { ..report_of(counted), period, hours, days: report.days }
  }

  for one in report.days {
    expect one.standings == rank(winter.minutes[one.period.start..one.period.end])
  }
}

test "the places that a stove compares are those that the table would give" (episode: Episode) {
  report = report_of(episode.minutes())
  for row, area in Neighborhood.all {
    expect places_of(area, episode.minutes())
      == Places { plain: report.plain[row].place, own: report.standings[row].place }
  }
}
