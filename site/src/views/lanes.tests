import test_tabs { css }
import ../calendar { day, period_near }
import ../chart { Layer }
import ../reading_back { expected_tops, invented, lane_top, open_page }

with test_tabs

test "each lane draws its own sensor's layers, from December to February" {
  set_time_limit(2m)
  (tab, minutes) = (open_page(), invented())
  expect tab.count(css(".lane")) == 30

  // A lower layer has to be painted later, or it would be hidden.
  expect tab.count(css(".lane .unsplit + .plume + .buildup + .haze")) == 30
  for sensor in all_sensors {
    column = period_near((3 * sensor.index() + 2) * day, day)
    drawn = Layer.all.map(layer => lane_top(tab, sensor, layer, column.start))
    expect drawn == expected_tops(minutes, sensor, column)
  }
}
