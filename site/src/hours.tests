import ./calendar { period_near, whole_winter }

const nights = Hours { start: 22, end: 6 }

expect nights.text() == "22–06"

test "the start is in the hours, and the end isn't" {
  expect [1319, 1320, 1439, 1440, 1799, 1800].filter(minute => nights.has(minute))
    == [1320, 1439, 1440, 1799]
  expect [359, 360, 599, 600].filter(minute => hours_between(6, 10).has(minute)) == [360, 599]
}

test "the winter begins and ends with part of a night" {
  runs = nights.runs(whole_winter).map(run => run.text())
  expect runs.size == 91 and runs[90] == "28 Feb, 22:00 – 24:00"
  expect runs[..2] == ["1 Dec, 00:00 – 06:00", "1 Dec, 22:00 – 2 Dec, 06:00"]
}

expect all_day.runs(period_near(day - 5, day + 6)).map(run => run.length()) == [5, day, 1]
expect nights.runs(period_near(6 * hour, 16 * hour)).is_empty()

test "the runs have just the minutes that a clock's hand passes from the start to the end" (
  hours: Hours,
  drawn: Period,
) {
  period = period_near(drawn.start, min(drawn.length(), 3 * day))
  var passed: List<Int> = [hours.start]
  while (hours.start + passed.size) % 24 != hours.end % 24 {
    passed.push((hours.start + passed.size) % 24)
  }

  expect hours.runs(period).flat_map(minutes_of)
    == minutes_of(period).filter(minute => passed.has(minute / 60 % 24))
}

fn minutes_of(period: Period) -> List<Int> {
  List.filled_by(period.length(), at => period.start + at)
}

test "each minute is in the hours or in the others, and never in both" (hours: Hours, minute: u16) {
  expect hours.has(minute) != (hours.others()?.has(minute) else false)
}

test "the whole runs are those of each date that fit in the period" (hours: Hours, period: Period) {
  length = 60 * ((hours.end + 23 - hours.start) % 24 + 1)
  starts = List.filled_by(90, date => 1440 * date + 60 * hours.start)
  expect hours.whole_runs(period)
    == starts
      .filter(start => period.start <= start and start + length <= period.end)
      .map(start => period_near(start, length))
}
