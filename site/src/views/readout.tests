import test_tabs { css }
import ../calendar { day, hour, period_near }
import ../district { all_sensors }
import ../examples { even }
import ../reading_back { expected_tops, go, invented, open_page, point_at_column, text_of }

with test_tabs

test "the card adds a reading up, or says why it can't" {
  set_time_limit(2m)
  (tab, minutes) = (open_page(), invented())
  tops = expected_tops(minutes, all_sensors[16], period_near(20 * day, day))
  point_at_column(tab, 16, 20, 90)
  expect tab.texts(css(".readout p")) == [
    "Zakh 2 21 Dec",
    "Citywide haze {tops[0]}",
    "Neighborhood buildup {tops[1] - tops[0]}",
    "Stove plumes {tops[2] - tops[1]}",
    "Average reading {tops[3]}",
  ]

  // Part of 15 January wasn't split, so its average has a fourth part.
  mixed = expected_tops(minutes, all_sensors[16], period_near(45 * day, day))
  point_at_column(tab, 16, 45, 90)
  expect tab.texts(css(".readout p"))[4..]
    == ["Not split {mixed[3] - mixed[2]}", "Average reading {mixed[3]}"]

  go(tab, "Evening")
  minute = minutes[45 * day + 20 * hour]
  :split(layers) = minute.peel(all_sensors[11]) else panic("the hollow is reporting")
  point_at_column(tab, 11, 120, 360)
  expect tab.texts(css(".readout p")) == [
    "Khonkhor 2 15 Jan, 20:00",
    "Citywide haze {layers.haze}",
    "Neighborhood buildup {layers.buildup}",
    "Stove plumes {layers.plume}",
    "Reading {minute.readings[2][1] else -1}",
  ]

  // The market's power is out that evening.
  point_at_column(tab, 15, 120, 360)
  expect text_of(tab, ".readout") == "Zakh 1 15 Jan, 20:00 This sensor wasn't reporting."
  point_at_column(tab, 16, 120, 360)
  expect tab.texts(css(".readout p")) == [
    "Zakh 2 15 Jan, 20:00",
    "Reading {minute.readings[3][1] else -1}",
    "Not split: only 2 of the 5 sensors here reported, and it takes 3.",
  ]

  tab.hover("Winter")
  expect tab.count(css(".readout")) == 0
}

test "the three layers are unknown in a column where nothing was split" {
  set_time_limit(2m)
  tab = open_page("/?view=64800-66240")
  point_at_column(tab, 16, 216, 288)
  expect tab.texts(css(".readout p")) == [
    "Zakh 2 15 Jan, 18:00 – 18:05",
    "Citywide haze unknown",
    "Neighborhood buildup unknown",
    "Stove plumes unknown",
    "Not split 353",
    "Average reading 353",
  ]

  point_at_column(tab, 15, 216, 288)
  expect text_of(tab, ".readout") == "Zakh 1 15 Jan, 18:00 – 18:05 This sensor wasn't reporting."
}

test "a reading in a blackout is blamed on the district and not on its neighbors" {
  sensor = all_sensors[0]
  expect why_declined(even([100, 100, 100, none, none, none]), sensor)
    == "Not split: only 3 of the 6 neighborhoods had enough sensors, and it takes 4."
}
