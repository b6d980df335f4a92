import test_tabs { BrowserTab, css }
import ../calendar { day, period_near, whole_winter }
import ../district { all_sensors }
import ../minute { Minute }
import ../reading_back {
  drawn_height, estimated_tops, number, open_page, point_at_column, text_of, view_box,
}
import ../slow_models { by_the_clock, expected_tops, invented }

with test_tabs

test "an opened lane shows each layer by itself, with averages that add up" {
  set_time_limit(2m)
  (tab, minutes) = (open_page(), invented())
  tab.click("Lane of Zakh 2")
  tops = expected_tops(minutes, all_sensors[16], whole_winter)
  expect tab.texts(css(".close-up p")) == [
    "Reading {tops[3]}",
    "= Citywide haze {tops[0]}",
    "+ Neighborhood buildup {tops[1] - tops[0]}",
    "+ Stove plumes {tops[2] - tops[1]}",
    "+ Not split {tops[3] - tops[2]}",
  ]

  daily = expected_tops(minutes, all_sensors[16], period_near(20 * day, day))
  expect drawn_height(tab, ".chart:nth-of-type(1) .unsplit", 20 * day) == daily[3]
  expect drawn_height(tab, ".chart:nth-of-type(3) .buildup", 20 * day) == daily[1] - daily[0]
  expect drawn_height(tab, ".chart:nth-of-type(4) .plume", 20 * day) == daily[2] - daily[1]

  // Every row is drawn to the same scale.
  pixels = List.filled_by(3, row => {
    plot = ".chart:nth-of-type({row + 1}) svg"
    tab.bounding_box(css(plot)).height / F64(view_box(tab, plot).height)
  })

  expect pixels.all(scale => (scale / pixels[0] - 1.0).abs() < 0.01)

  tab.type("Start of the period", "{20 * day}")
  tab.type("End of the period", "{21 * day}")
  expect text_of(tab, ".close-up h4") == "Zakh 2 averages for 21 Dec"
  expect tab.texts(css(".close-up p"))[0] == "Reading {daily[3]}"
}

test "a click or a tap opens one lane at a time, and selects nothing" {
  set_time_limit(2m)
  tab = open_page()
  point_at_column(tab, 6, 30, 90)
  tab.pointer_down()
  tab.pointer_up()
  expect text_of(tab, ".close-up h4") == "Denj 2 averages for 1 Dec – 28 Feb"
  tab.tap(css("#lane-1"))
  expect text_of(tab, ".close-up h4") == "Salkhit 2 averages for 1 Dec – 28 Feb"
  tab.click("Lane of Salkhit 2")
  expect tab.count(css(".close-up")) == 0
  tab.click("Lane of Salkhit 3")
  tab.click("Close the lane")
  expect tab.count(css(".close-up")) == 0 and text_of(tab, "#ranked-period").starts_with("In view")
}

fn reasons(tab: BrowserTab) -> List<Text> { tab.texts(css(".close-up li")) }

test "a lane that the keyboard opens says why its readings weren't split" {
  set_time_limit(2m)
  tab = open_page("/?view=61620-61740")
  tab.press_in("Lane of Denj 1", "enter")
  expect reasons(tab) == ["120 readings weren't split for want of neighborhoods."]
  tab.press_in("Lane of Khonkhor 3", "enter")
  expect reasons(tab) == ["120 readings weren't split for want of sensors in Khonkhor."]
  tab.type("End of the period", "61621")
  expect reasons(tab) == ["1 reading wasn't split for want of sensors in Khonkhor."]
}

// The words for a sensor, counted from which sensors were reporting.
fn expected_reasons(minutes: [Minute], sensor: Sensor) -> List<Text> {
  var counts = [0, 0]
  for minute in minutes {
    if minute.reading(sensor) is none { continue }
    is_short = minute.readings.map(row => row.count(reading => reading is none) > 2)
    if is_short[Int(sensor.neighborhood)] {
      counts[0] += 1
    } else if is_short.count(short => short) > 2 {
      counts[1] += 1
    }
  }

  [(counts[0], "sensors in {sensor.neighborhood.label}"), (counts[1], "neighborhoods")]
    .filter(reason => reason.0 > 0)
    .map(
      ((
        count,
        want,
      )) => "{count.with_noun("reading wasn't", "readings weren't")} split for want of {want}."
    )
}

test "every lane counts each reason in the ranked period, whatever is in view" {
  set_time_limit(2m)
  (start, end) = each((0, 90 * day), (61631, 69607))
  (tab, minutes) = (open_page("/?view=0-360&rank={start}-{end}"), invented())
  for sensor in all_sensors {
    tab.press_in("Lane of {sensor.label()}", "enter")
    expect reasons(tab) == expected_reasons(minutes[start..end], sensor)
  }
}

test "an opened lane's averages and reasons are those of the counted minutes" {
  set_time_limit(2m)
  (tab, nights) = (open_page("/?hours=22-6"), by_the_clock(invented(), whole_winter, 22, 6))
  tab.click("Lane of Zakh 2")
  expect text_of(tab, ".close-up h4") == "Zakh 2 averages for 1 Dec – 28 Feb, in the hours 22–06"
  tops = expected_tops(nights, all_sensors[16], period_near(0, nights.size))
  expect tab.texts(css(".close-up b")).map(number)
    == [tops[3], tops[0], tops[1] - tops[0], tops[2] - tops[1], tops[3] - tops[2]]
  expect reasons(tab) == expected_reasons(nights, all_sensors[16])
}

test "the three layers are unknown if no counted reading was split, and all is if none counts" {
  set_time_limit(2m)
  tab = open_page(each("/?view=60480-61920&hours=19-21", "/?view=61620-61740"))
  tab.click("Lane of Denj 1")
  expect tab.texts(css(".close-up p")) == [
    "Reading 162",
    "= Citywide haze unknown",
    "+ Neighborhood buildup unknown",
    "+ Stove plumes unknown",
    "+ Not split 162",
  ]
  expect reasons(tab) == ["120 readings weren't split for want of neighborhoods."]

  tab.type("Start of the period", "61630")
  tab.click("Mornings 06–10")
  expect tab.texts(css(".close-up b")) == ["unknown"; 5] and reasons(tab).is_empty()
}

test "an opened lane draws a bridge in each row, and averages only its real readings" {
  set_time_limit(2m)
  tab = open_page("/?view=60480-60840&rank=60480-60540")
  tab.click("Lane of Khonkhor 2")
  expect tab.texts(css(".close-up b")) == ["211", "126", "85", "0"]
  expect [1, 2, 3].map(row => estimated_tops(tab, ".chart:nth-of-type({row})", 60540))
    == [[115, 164, 164, 164], [115, 0, 0, 0], [0, 49, 0, 0]]
}

test "a lane with only estimates has room to draw them, and no averages or reasons" {
  set_time_limit(2m)
  tab = open_page("/?view=61620-61740")
  tab.click("Lane of Khonkhor 1")
  expect tab.texts(css(".close-up b")) == ["unknown"; 5] and reasons(tab).is_empty()
  expect estimated_tops(tab, ".chart:nth-of-type(5)", 61739) == [0, 0, 0, 414]
  expect tab.attribute(css(".chart:nth-of-type(5) .estimated"), "viewBox")
    == some("61620 -450 120 450")
}
