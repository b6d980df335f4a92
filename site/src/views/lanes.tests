import test_tabs { css, wait }
import ../calendar { day, period_near }
import ../layer { Layer }
import ../reading_back { estimated_tops, lane_top, open_page, text_of, view_box }
import ../slow_models { expected_tops, invented }
import ../stove { with_stove }

with test_tabs

test "each lane draws its own sensor's layers, from December to February" {
  set_time_limit(2m)
  (tab, minutes) = (open_page(), invented())
  expect tab.count(css(".lane")) == 30

  // A lower layer has to be painted later, or it would be hidden.
  expect tab.count(css(".lane .unsplit + .plume + .buildup + .haze")) == 30
  for sensor in all_sensors {
    column = period_near((3 * sensor.index() + 2) * day, day)
    drawn = Layer.all.map(layer => lane_top(tab, sensor, layer, column.start))
    expect drawn == expected_tops(minutes, sensor, column)
  }
}

test "the lanes show the readings in a blackout, when none of them is split" {
  set_time_limit(2m)
  tab = open_page("/?view=61620-61740")
  expect text_of(tab, "#headline") == "Nobody can be ranked."
  ceiling = view_box(tab, "#lane-0 svg").height
  (ridge, hollow) = (all_sensors[0], all_sensors[12])
  expect 0
    < lane_top(tab, ridge, :unsplit, 61620)
    < lane_top(tab, hollow, :unsplit, 61620)
    <= ceiling
}

test "a short gap is drawn as estimated from end to end, and the readings round it as measured" {
  set_time_limit(2m)
  (tab, sensor) = (open_page("/?view=60480-60840"), all_sensors[11])
  for minute in 60492..=60604 {
    measured = lane_top(tab, sensor, :unsplit, minute)
    estimated = estimated_tops(tab, "#lane-11", minute)[3]
    if 60493 < minute < 60603 {
      expect measured == 0 and 118 <= estimated <= 199
    } else {
      expect measured > 0 and estimated == 0
    }
  }

  expect [60493, 60603].map(minute => lane_top(tab, sensor, :unsplit, minute)) == [199, 118]
  expect estimated_tops(tab, "#lane-11", 60494) == [124, 198, 198, 198]
  expect estimated_tops(tab, "#lane-11", 60548) == [112, 159, 159, 159]

  tab.click("Citywide haze")
  expect estimated_tops(tab, "#lane-11", 60548) == [0, 47, 47, 47]
}

test "a column is drawn from its real readings if it has any, and otherwise from its estimates" {
  set_time_limit(2m)
  (tab, sensor) = (open_page("/?view=60480-61920"), all_sensors[11])
  expect Layer.all.map(layer => lane_top(tab, sensor, layer, 60490)) == [125, 207, 207, 207]
  expect estimated_tops(tab, "#lane-11", 60494) == [0, 0, 0, 0]
  expect estimated_tops(tab, "#lane-11", 60540) == [114, 163, 163, 163]
}

test "just the estimated columns are underlined, whatever is peeled off" {
  set_time_limit(2m)
  tab = open_page("/?view=60480-60840")
  bridge = List.filled_by(109, passed => "M{60494 + passed} 0h1").join("")
  for layer in Layer.all {
    expect tab.attribute(css("#lane-11 .underline path"), "d") == some(bridge)
    tab.click(layer.label)
  }

  expect tab.attribute(css("#lane-11 .underline path"), "d") == some(bridge)
  expect tab.count(css("#lane-10 .underline")) == 0
}

test "a gap is bridged though both its ends are out of view, but not if it's too long" {
  set_time_limit(2m)
  tab = open_page("/?view=61620-61740")

  // The line runs from 354 to 414. With two sensors reporting, its estimates are left whole.
  expect estimated_tops(tab, "#lane-10", 61680) == [0, 0, 0, 384]

  tab.visit("/?winter=3&view=10800-11160")
  wait(2s)
  expect lane_top(tab, all_sensors[2], :unsplit, 10890) == 0
  expect lane_top(tab, all_sensors[2], :unsplit, 11159) > 0
  expect tab.count(css("#lane-2 .estimated")) == 0
}

test "a bridge starts from the stove's smoke, until it's put out" {
  set_time_limit(2m)
  (tab, sensor) = (open_page("/?view=60480-60840&rank=60492-60494"), all_sensors[11])
  puff = with_stove(invented()[60492..60494], sensor)[1].reading(sensor) else 0
  tab.click("Lane of Khonkhor 2")
  tab.click("Light a stove beside it")
  tab.click("Close the lane")

  // 01:08 is halfway, and long after the stove's period.
  expect puff > 2400
    and estimated_tops(tab, "#lane-11", 60548) == [112, 148, (puff + 119) / 2, (puff + 119) / 2]
  tab.click("Put it out")
  expect estimated_tops(tab, "#lane-11", 60548) == [112, 159, 159, 159]
}

test "on a phone, each name and rank has a row of its own above its lanes" {
  set_time_limit(2m)
  tab = open_page("/?view=61560-61920&rank=61700-61860")
  tab.resize(390, 800)
  (groups, names) = (tab.bounding_boxes(css(".group")), tab.bounding_boxes(css(".group h3")))
  expect names.size == 6
  for row, name in names {
    expect (name.x, name.width) == (groups[row].x, groups[row].width)
    expect groups[row].y <= name.y and not name.overlaps(tab.bounding_box(css("#lane-{5 * row}")))
  }
}
