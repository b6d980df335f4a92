fn text(start: Int, end: Int) -> Text { Period { start, end }.text() }

expect whole_winter.text() == "1 Dec – 28 Feb"
expect text(30 * day, 32 * day) == "31 Dec – 1 Jan"
expect text(61 * day, 62 * day) == "31 Jan"
expect text(62 * day + 17 * hour, 63 * day) == "1 Feb, 17:00 – 24:00"
expect text(23 * hour + 5, day + 90) == "1 Dec, 23:05 – 2 Dec, 01:30"
expect text(605, 606) == "1 Dec, 10:05"

expect length_text(day + 5) == "1 day 5 min"
expect length_text(6 * hour) == "6 h"
expect length_text(winter_length) == "90 days"

expect period_near(-50, 100) == Period { start: 0, end: 100 }
expect period_near(winter_length, 100).end == winter_length

test "periods that only touch don't overlap" {
  expect period_near(0, 10).overlap(period_near(10, 10)) is none
  expect period_near(0, 10).overlap(period_near(7, 10)) == some(period_near(7, 3))
}
