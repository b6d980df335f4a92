import test_tabs { BoundingBox, BrowserTab, css, open_tab, wait }
import ../calendar { day, hour, period_near }
import ../district { all_sensors }
import ../examples { even }
import ../reading_back { go, open_page, point_at_column, text_of }
import ../slow_models { expected_tops, invented }

with test_tabs

const not_measured = "Not measured: it's on a line across a short gap."

fn card_at(tab: BrowserTab, lane: Int, column: Int, count: Int) -> List<Text> {
  point_at_column(tab, lane, column, count)
  tab.texts(css("#card p"))
}

fn card(title: Str, sum: Str, haze: Int, buildup: Int, plume: Int) -> List<Text> {
  [title, "Citywide haze {haze}", "Neighborhood buildup {buildup}", "Stove plumes {plume}", sum]
}

test "the card adds a reading up, or says why it can't" {
  set_time_limit(2m)
  (tab, minutes) = (open_page(), invented())
  tops = expected_tops(minutes, all_sensors[16], period_near(20 * day, day))
  (haze, buildup, plume) = (tops[0], tops[1] - tops[0], tops[2] - tops[1])
  expect card_at(tab, 16, 20, 90)
    == card("Zakh 2 21 Dec", "Average reading {tops[3]}", haze, buildup, plume)

  // Part of 15 January wasn't split, so its average has a fourth part.
  mixed = expected_tops(minutes, all_sensors[16], period_near(45 * day, day))
  expect card_at(tab, 16, 45, 90)[4..]
    == ["Not split {mixed[3] - mixed[2]}", "Average reading {mixed[3]}"]

  go(tab, "Evening")
  minute = minutes[45 * day + 20 * hour]
  :split(layers) = minute.peel(all_sensors[11]) else panic("the hollow is reporting")
  sum = "Reading {minute.readings[2][1] else -1}"
  expect card_at(tab, 11, 120, 360)
    == card("Khonkhor 2 15 Jan, 20:00", sum, layers.haze, layers.buildup, layers.plume)

  // The market's power is out that evening.
  expect card_at(tab, 15, 120, 360) == ["Zakh 1 15 Jan, 20:00", "This sensor wasn't reporting."]
  expect card_at(tab, 16, 120, 360) == [
    "Zakh 2 15 Jan, 20:00",
    "Reading {minute.readings[3][1] else -1}",
    "Not split: only 2 of the 5 sensors here reported, and it takes 3.",
  ]

  tab.hover("Winter")
  expect tab.count(css("#card")) == 0
}

test "the three layers are unknown in a column where nothing was split" {
  set_time_limit(2m)
  tab = open_page("/?view=64800-66240")
  expect card_at(tab, 16, 216, 288) == [
    "Zakh 2 15 Jan, 18:00 – 18:05",
    "Citywide haze unknown",
    "Neighborhood buildup unknown",
    "Stove plumes unknown",
    "Not split 353",
    "Average reading 353",
  ]

  expect card_at(tab, 15, 216, 288)
    == ["Zakh 1 15 Jan, 18:00 – 18:05", "This sensor wasn't reporting."]
}

fn is_card_inside(tab: BrowserTab, width: Int, height: Int) -> Bool {
  box = tab.bounding_box(css("#card .lines"))
  0.0 <= box.x <= F64(width) - box.width and 0.0 <= box.y <= F64(height) - box.height
}

test "the busiest stove's card is inside the window, with no scrolling" {
  set_time_limit(2m)
  tab = open_page()
  go(tab, "The busiest stove")
  tab.point_at(css("html"), 406.0, 760.0)
  expect tab.bounding_box(css(".page")).y == 0.0 and tab.has_text(css("#card"), "20:17")
  expect tab.texts(css("#card b")) == ["Zakh 2", "71", "11", "83", "165"]
  expect is_card_inside(tab, 1280, 800)
}

test "the card is inside the window on the lowest lane, the highest and a narrow one" {
  set_time_limit(2m)
  tab = open_page("/?view=60480-60840")
  point_at_column(tab, 21, 100, 360)
  expect text_of(tab, "#card").starts_with("Guur 2 12 Jan, 01:40")
  expect tab.bounding_box(css(".page")).y == 0.0 and is_card_inside(tab, 1280, 800)

  tab.scroll_by(css("#lane-10"), 0.0, 400.0)
  ruler = tab.bounding_box(css(".ruler"))
  highest = tab.bounding_boxes(css(".lane")).partition_point(lane => lane.y < ruler.height)
  point_at_column(tab, highest, 100, 360)
  expect ruler.y == 0.0 and is_card_inside(tab, 1280, 800)

  tab.resize(390, 800)
  point_at_column(tab, 3, 175, 360)
  expect text_of(tab, "#card").starts_with("Salkhit 4 12 Jan, 02:55")
  expect is_card_inside(tab, 390, 800)
}

// How far a point is outside a box, across or down, whichever is more.
fn distance(box: BoundingBox, x: F64, y: F64) -> F64 {
  max(max(box.x - x, x - box.x - box.width), max(box.y - y, y - box.y - box.height))
}

test "in any window, however it's scrolled, the card is inside it and beside the pointer" {
  set_time_limit(3m)
  (width, height) = each((1280, 800), (390, 800), (700, 240), (260, 480))

  // The hollow has the tallest cards that evening, and one of its lanes is open.
  tab = open_page("/?view=61200-61920")
  tab.click("Lane of Khonkhor 1")
  tab.resize(width, height)
  for lane in [4, 10, 29] {
    tab.hover(css("#lane-{lane}"))
    (page, ruler) = (tab.bounding_box(css("html")), tab.bounding_box(css(".ruler")))
    lanes = tab.bounding_boxes(css(".lane"))
    in_sight = List.filled_by(height / 4, step => F64(4 * step)).filter(y => {
      y > ruler.y + ruler.height + 12.0 and lanes.any(box => distance(box, box.x + 9.0, y) < -1.0)
    })

    for y in [in_sight[0], in_sight[in_sight.size / 2], in_sight[in_sight.size - 1]] {
      for across in [0.01, 0.45, 0.55, 0.99] {
        x = lanes[0].x + across * lanes[0].width
        tab.point_at(css("html"), x, y - page.y)
        expect tab.bounding_box(css("html")).y == page.y and is_card_inside(tab, width, height)
        expect 0.0 < distance(tab.bounding_box(css("#card .lines")), x, y) <= 24.0
      }
    }
  }
}

test "the card adds an estimate up and says that it is one, but never says so of a reading" {
  set_time_limit(2m)
  tab = open_page("/?view=60480-60840")
  expect card_at(tab, 11, 13, 360) == card("Khonkhor 2 12 Jan, 00:13", "Reading 199", 124, 75, 0)
  expect card_at(tab, 11, 14, 360)
    == card("Khonkhor 2 12 Jan, 00:14", "Estimated reading 198", 124, 74, 0) + [not_measured]
  expect card_at(tab, 11, 60, 360)
    == card("Khonkhor 2 12 Jan, 01:00", "Estimated reading 164", 115, 49, 0) + [not_measured]

  // The line is at 158.5.
  expect card_at(tab, 11, 68, 360)
    == card("Khonkhor 2 12 Jan, 01:08", "Estimated reading 159", 112, 47, 0) + [not_measured]
  expect card_at(tab, 11, 123, 360) == card("Khonkhor 2 12 Jan, 02:03", "Reading 118", 98, 20, 0)
}

test "a column's card is estimated only if it has no real reading" {
  set_time_limit(2m)
  tab = open_page("/?view=60480-61920")
  expect card_at(tab, 11, 12, 288)
    == card("Khonkhor 2 12 Jan, 01:00 – 01:05", "Estimated average 163", 114, 49, 0)
      + [not_measured]
  expect card_at(tab, 11, 2, 288)
    == card("Khonkhor 2 12 Jan, 00:10 – 00:15", "Average reading 207", 125, 82, 0)

  // Nothing is split in the blackout.
  expect card_at(tab, 10, 240, 288) == [
    "Khonkhor 1 12 Jan, 20:00 – 20:05",
    "Citywide haze unknown",
    "Neighborhood buildup unknown",
    "Stove plumes unknown",
    "Not split 385",
    "Estimated average 385",
    not_measured,
  ]
}

test "the narrowest estimates have their cards" {
  set_time_limit(2m)
  tab = open_page("/?view=70560-80640")
  narrow = card_at(tab, 1, 274, 336)
  expect narrow[0] == "Salkhit 2 24 Jan, 17:00 – 17:30" and narrow.has("Estimated average 48")
  tab.visit("/?view=50400-60480")
  wait(4s)
  tab.click("Citywide haze")
  low = card_at(tab, 23, 107, 336)
  expect low[0] == "Guur 4 7 Jan, 05:30 – 06:00" and low.has("Estimated average 125")
}

test "an estimate that's far above its neighbors has a plume" {
  set_time_limit(2m)
  tab = open_page("/?view=69840-70200")
  expect card_at(tab, 9, 274, 360)
    == card("Denj 5 18 Jan, 16:34", "Estimated reading 140", 88, 23, 29) + [not_measured]
}

test "an estimate isn't counted as the third sensor" {
  set_time_limit(2m)
  tab = open_page("/?view=61620-61740")
  expect card_at(tab, 10, 60, 120) == [
    "Khonkhor 1 12 Jan, 20:00",
    "Estimated reading 384",
    "Not split: only 2 of the 5 sensors here reported, and it takes 3.",
    not_measured,
  ]
}

test "120 silent minutes have estimates, and 123 have none" {
  set_time_limit(2m)
  tab = open_page("/?view=76560-76920")
  expect card_at(tab, 17, 120, 360)
    == card("Zakh 3 23 Jan, 06:00", "Estimated reading 237", 198, 39, 0) + [not_measured]
  tab.visit("/?winter=3&view=10800-11160")
  wait(4s)
  expect card_at(tab, 2, 90, 360) == ["Salkhit 3 8 Dec, 13:30", "This sensor wasn't reporting."]
}

test "until its column has been invented, the card says that the reading hasn't come" {
  set_time_limit(2m)
  tab = open_tab("/?view=126360-126720")
  waiting: List<Text> = ["Salkhit 3 26 Feb, 19:46", "The reading hasn't come yet."]
  expect card_at(tab, 2, 106, 360) == waiting
  expect text_of(tab, "#headline") == "Inventing the winter…"
  wait(1s)
  expect tab.texts(css("#card p")).has("Reading 139")

  tab.press_in("Invent another winter", "enter")
  expect card_at(tab, 2, 106, 360) == waiting
  wait(1s)
  expect tab.texts(css("#card p")).has("Reading 61")
}

test "a card that grows as its reading comes stays inside the window" {
  set_time_limit(2m)
  tab = open_page("/?view=126360-126720")
  tab.press_in("Invent another winter", "enter")
  tab.scroll_by(css("#lane-10"), 0.0, 400.0)
  tab.point_at(css("html"), 400.0, 90.0 - tab.bounding_box(css("html")).y)
  expect tab.has_text(css("#card"), "hasn't come yet") and is_card_inside(tab, 1280, 800)
  wait(4s)
  expect tab.has_text(css("#card"), "Stove plumes") and is_card_inside(tab, 1280, 800)
}

test "a reading in a blackout is blamed on the district and not on its neighbors" {
  sensor = all_sensors[0]
  expect why_declined(even([100, 100, 100, none, none, none]), sensor)
    == "Not split: only 3 of the 6 neighborhoods had enough sensors, and it takes 4."
}

test "a reading in the blackout is left whole, and its card says how many neighborhoods had enough" {
  set_time_limit(2m)
  expect card_at(open_page("/?view=61620-61740"), 5, 60, 120) == [
    "Denj 1 12 Jan, 20:00",
    "Reading 146",
    "Not split: only 3 of the 6 neighborhoods had enough sensors, and it takes 4.",
  ]
}
