import test_tabs { css, wait }
import ../calendar { day, hour, period_near }
import ../district { all_sensors }
import ../layer { Layer }
import ../reading_back { go, lane_top, open_page, style_number, text_of, view_box }
import ../slow_models { expected_tops, invented }

with test_tabs

test "the lanes zoom from the winter to the minutes of one evening, and back" {
  set_time_limit(2m)
  (tab, minutes) = (open_page(), invented())
  expect tab.is_disabled("Zoom out") and tab.is_disabled("Earlier") and tab.is_disabled("Later")
  go(tab, "Week")
  expect text_of(tab, "#in-view") == "12 Jan – 18 Jan"
  go(tab, "Evening")
  expect text_of(tab, "#in-view") == "15 Jan, 18:00 – 24:00"
  expect text_of(tab, ".toolbar [aria-pressed=true]") == "Evening"
  expect text_of(tab, ".axis span") == "18:00 | 19:00 | 20:00 | 21:00 | 22:00 | 23:00"
  expect style_number(tab, ".axis span:nth-of-type(4)") == 50.0

  evening = 45 * day + 18 * hour
  expect view_box(tab, "#lane-0 svg").x == evening
  for sensor in all_sensors {
    minute = period_near(evening + 12 * sensor.index(), 1)
    drawn = Layer.all.map(layer => lane_top(tab, sensor, layer, minute.start))
    expect drawn == expected_tops(minutes, sensor, minute)
  }

  // A second press while the lanes are still moving goes on from where the first was going.
  tab.click("Later")
  wait(400ms)
  tab.click("Later")
  expect text_of(tab, "#in-view") == "17 Jan, 18:00 – 24:00"
  tab.click("Zoom in")
  go(tab, "Zoom in")
  expect text_of(tab, "#in-view") == "17 Jan, 20:00 – 22:00" and tab.is_disabled("Zoom in")
  go(tab, "Winter")
  expect text_of(tab, "#in-view") == "1 Dec – 28 Feb"
}
