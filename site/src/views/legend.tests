import test_tabs { css }
import ../calendar { day, period_near }
import ../district { Sensor }
import ../reading_back { lane_top, open_page, table_rows, text_of }
import ../slow_models { expected_tops, invented }

with test_tabs

test "peeling off the haze drops the other layers to the ground, and leaves the ranking alone" {
  set_time_limit(2m)
  (tab, minutes) = (open_page(), invented())
  sensor = Sensor { neighborhood: :zakh, slot: 1 }
  tops = expected_tops(minutes, sensor, period_near(20 * day, day))
  (ranking, scale) = (table_rows(tab), text_of(tab, "#scale"))
  expect scale == "Lanes: 0–350 µg/m³ Steps: 1 day"
  expect tab.attribute(css("#lane-0 svg"), "viewBox") == some("0 -350 129600 350")

  tab.click("Citywide haze")
  expect tab.count(css(".lane path.haze")) == 0 and text_of(tab, "#scale") != scale
  expect lane_top(tab, sensor, :buildup, 20 * day) == tops[1] - tops[0]
  expect lane_top(tab, sensor, :plume, 20 * day) == tops[2] - tops[0]
  tab.click("Neighborhood buildup")
  expect lane_top(tab, sensor, :plume, 20 * day) == tops[2] - tops[1]
  tab.click("Stove plumes")
  tab.click("Not split")
  expect tab.count(css(".lane path")) == 0 and table_rows(tab) == ranking

  // The layers go back in their own order, whatever order they're pressed in.
  tab.click("Stove plumes")
  tab.click("Citywide haze")
  expect tab.count(css(".lane path.haze")) == 30
  expect lane_top(tab, sensor, :plume, 20 * day) == tops[0] + tops[2] - tops[1]
}
