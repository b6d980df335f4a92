import test_tabs { css }
import ../district { all_sensors }
import ../reading_back { drawn_height, go, open_page, text_of }
import ../slow_models { invented }

with test_tabs

test "the strip shows the district's daily average, and carries the view along the winter" {
  set_time_limit(2m)
  (tab, minutes) = (open_page(), invented())
  var total = 0, count = 0
  for minute in minutes[20 * day..21 * day] {
    for sensor in all_sensors {
      total += minute.reading(sensor) else continue
      count += 1
    }
  }

  expect drawn_height(tab, ".strip path.unsplit", 20 * day) == (2 * total + count) / (2 * count)

  strip = css(".strip")
  day_width = tab.bounding_box(strip).width / 90.0
  tab.point_at(strip, 10.5 * day_width, 10.0)
  tab.pointer_down()
  tab.pointer_up()
  expect text_of(tab, "#in-view") == "8 Dec – 14 Dec"
  window = tab.bounding_box(css(".window"))
  expect (window.x - tab.bounding_box(strip).x - 7.0 * day_width).abs() < 1.0
  expect (window.width - 7.0 * day_width).abs() < 1.0

  go(tab, "Evening")
  tab.point_at(strip, 10.5 * day_width, 10.0)
  tab.pointer_down()
  tab.point_at(strip, 62.5 * day_width, 10.0)
  tab.pointer_up()
  tab.point_at(strip, 5.0, 10.0)
  expect text_of(tab, "#in-view") == "1 Feb, 18:00 – 24:00"
}
