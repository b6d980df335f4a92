import ./calendar { hour, winter_length }
import ./examples { even, winter_of, with_reading }

test "each sight is found on the evening that has it" {
  calm = even([100, 100, 100, 100, 100, 90])
  var minutes = List.filled(winter_length, calm)
  minutes[3 * day + 20 * hour] = even([9100; 6])
  minutes[5 * day + 20 * hour] = with_reading(calm, :guur, 2, 900)
  minutes[7 * day + 20 * hour] = even([100, 100, 100, none, none, none])

  // This is the worst minute of all, but it's in the morning.
  minutes[9 * day + 8 * hour] = even([9999; 6])
  winter = winter_of(minutes)

  worst = plan_visit(winter, :worst_evening)
  expect worst.period.text() == "4 Dec, 18:00 – 24:00" and worst.caption.contains(" 123 µg")
  stove = plan_visit(winter, :busiest_stove)
  expect stove.period.text() == "6 Dec, 18:00 – 24:00" and stove.sensor?.label() == some("Guur 3")
  expect plan_visit(winter, :blackout).period.text() == "8 Dec, 18:00 – 24:00"
  expect plan_visit(winter, :decoy).sensor?.neighborhood == some(:bulag)
}
