import test_tabs { css }
import ../calendar { day, period_near }
import ../chart { Layer }
import ../reading_back { expected_tops, invented, lane_top, number, open_page, text_of }

with test_tabs

test "each lane draws its own sensor's layers, from December to February" {
  set_time_limit(2m)
  (tab, minutes) = (open_page(), invented())
  expect tab.count(css(".lane")) == 30

  // A lower layer has to be painted later, or it would be hidden.
  expect tab.count(css(".lane .unsplit + .plume + .buildup + .haze")) == 30
  for sensor in all_sensors {
    column = period_near((3 * sensor.index() + 2) * day, day)
    drawn = Layer.all.map(layer => lane_top(tab, sensor, layer, column.start))
    expect drawn == expected_tops(minutes, sensor, column)
  }
}

test "the lanes show the readings in a blackout, when none of them is split" {
  set_time_limit(2m)
  tab = open_page("/?view=61620-61740")
  expect text_of(tab, "#headline") == "Nobody can be ranked."
  ceiling = number((tab.attribute(css("#lane-0 svg"), "viewBox") else "").words().list()[3])
  (ridge, hollow) = (all_sensors[0], all_sensors[12])
  expect 0
    < lane_top(tab, ridge, :unsplit, 61620)
    < lane_top(tab, hollow, :unsplit, 61620)
    <= ceiling
}

test "on a phone, each name and rank has a row of its own above its lanes" {
  set_time_limit(2m)
  tab = open_page("/?view=61560-61920&rank=61700-61860")
  tab.resize(390, 800)
  (groups, names) = (tab.bounding_boxes(css(".group")), tab.bounding_boxes(css(".group h3")))
  expect names.size == 6
  for row, name in names {
    expect (name.x, name.width) == (groups[row].x, groups[row].width)
    expect groups[row].y <= name.y and not name.overlaps(tab.bounding_box(css("#lane-{5 * row}")))
  }
}
