import test_tabs { BrowserTab, css }
import ../calendar { day, period_near }
import ../reading_back { go, open_page, point_at_column, table_rows, text_of, view_box }
import ../slow_models { expected_rows, invented }

with test_tabs

const lanes = ".surface"

fn drag_over_days(tab: BrowserTab, from: Int, to: Int) {
  point_at_column(tab, 2, from, 90)
  tab.pointer_down()
  point_at_column(tab, 7, to, 90)
  tab.pointer_up()
}

test "a drag in either direction selects a period, and ranks it" {
  set_time_limit(2m)
  (tab, minutes) = (open_page(), invented())
  drag_over_days(tab, 18, 9)
  expect text_of(tab, "#ranked-period") == "Selected: 10 Dec – 19 Dec · 10 days"
  expect table_rows(tab) == expected_rows(minutes, period_near(9 * day, 10 * day))
  width = tab.bounding_box(css(lanes)).width
  expect (tab.bounding_box(css(".shade.before")).width - width * 9.0 / 90.0).abs() < 1.0
  expect (tab.bounding_box(css(".shade.after")).width - width * 71.0 / 90.0).abs() < 1.0

  // A drag isn't a tap, so it opens no lane.
  expect tab.count(css(".close-up")) == 0

  // Once the button is up, the pointer no longer changes it.
  point_at_column(tab, 2, 50, 90)
  expect text_of(tab, "#ranked-period b") == "10 Dec – 19 Dec"

  // A drag past the edge stops at the edge.
  drag_over_days(tab, 80, 99)
  expect text_of(tab, "#ranked-period b") == "19 Feb – 28 Feb"
  go(tab, "Evening")
  expect text_of(tab, "#in-view") == "24 Feb, 18:00 – 24:00"
  expect table_rows(tab) == expected_rows(minutes, period_near(80 * day, 10 * day))
  go(tab, "Zoom to it")
  expect text_of(tab, "#in-view") == "19 Feb – 28 Feb"
  tab.click("Clear")
  expect text_of(tab, "#ranked-period") == "In view: 19 Feb – 28 Feb · 10 days"
}

test "a touch that's interrupted, or becomes a pinch, leaves the selection as it was" {
  set_time_limit(2m)
  tab = open_page()
  drag_over_days(tab, 40, 49)
  width = tab.bounding_box(css(lanes)).width
  tab.finger_down(css(lanes), 100.0, 50.0)
  tab.finger_move(css(lanes), 200.0, 50.0)
  expect text_of(tab, "#ranked-period b") != "10 Jan – 19 Jan"
  tab.cancel_touch()
  expect text_of(tab, "#ranked-period b") == "10 Jan – 19 Jan"

  tab.finger_down(css(lanes), width * 0.4, 50.0)
  tab.finger_down(css(lanes), width * 0.6, 50.0, finger: 2)
  tab.finger_move(css(lanes), width * 0.8, 50.0, finger: 2)
  tab.finger_up(finger: 2)
  tab.finger_up()
  expect text_of(tab, "#ranked-period b") == "10 Jan – 19 Jan"

  // The fingers are twice as far apart, and 6 January is still under the first, to within a pixel.
  shown = view_box(tab, "#lane-0 svg")
  pixel = F64(90 * day) / width
  expect F64((shown.x - 18 * day).abs()) < pixel and F64((shown.width - 45 * day).abs()) < pixel
}

test "the wheel pans sideways, and otherwise scrolls the page" {
  set_time_limit(2m)
  tab = open_page()
  go(tab, "Evening")
  tab.scroll_by(css(lanes), tab.bounding_box(css(lanes)).width / 6.0, 0.0)
  expect text_of(tab, "#in-view") == "15 Jan, 19:00 – 16 Jan, 01:00"
  tab.scroll_by(css(lanes), 0.0, 50.0)
  expect text_of(tab, "#in-view") == "15 Jan, 19:00 – 16 Jan, 01:00"
}

// A test tab's wheel doesn't carry the keys that are held, so this is given the event itself.
test "the wheel zooms while Ctrl is held" {
  expect (wheel_motion(PointerEvent { dy: -100.0, ctrl: true })?.scale else 0.0) > 1.0
  expect wheel_motion(PointerEvent { dy: -100.0 }) is none
}

expect not is_plain_press(PointerEvent { ctrl: true })
  and not is_plain_press(PointerEvent { button: 2 })

test "Escape gives up a drag, and a drag with Shift pans" {
  set_time_limit(2m)
  tab = open_page("/?view=14400-28800&rank=15840-17280")
  point_at_column(tab, 2, 4, 10)
  tab.pointer_down()
  point_at_column(tab, 2, 6, 10)
  tab.press("escape")
  point_at_column(tab, 2, 8, 10)
  tab.pointer_up()
  expect text_of(tab, "#ranked-period b") == "12 Dec"
    and text_of(tab, "#in-view") == "11 Dec – 20 Dec"

  tab.key_down("shift")
  point_at_column(tab, 2, 6, 10)
  tab.pointer_down()
  point_at_column(tab, 2, 4, 10)
  tab.pointer_up()
  expect text_of(tab, "#ranked-period b") == "12 Dec"
    and text_of(tab, "#in-view") == "13 Dec – 22 Dec"
}

// The hours since the view began at which a dimmed stretch starts and ends.
fn dimmed(tab: BrowserTab, selector: Str, hours_in_view: F64) -> List<F64> {
  (whole, part) = (tab.bounding_box(css(lanes)), tab.bounding_box(css(selector)))
  [part.x, part.x + part.width].map(
    x => (10.0 * hours_in_view * (x - whole.x) / whole.width).round() / 10.0
  )
}

test "the lanes draw every minute, and dim the other hours" {
  set_time_limit(2m)
  tab = open_page("/?view=61200-62640")
  outline = tab.attribute(css("#lane-7 .measured path.plume"), "d")
  expect tab.count(css(".other-hours")) == 0
  tab.click("Nights 22–06")
  expect tab.attribute(css("#lane-7 .measured path.plume"), "d") == outline
  expect dimmed(tab, ".group + .other-hours", 24.0) == [0.0, 10.0]
  expect dimmed(tab, ".other-hours + .other-hours", 24.0) == [18.0, 24.0]
}

test "no hours are dimmed once a step is over an hour" {
  set_time_limit(2m)
  (end, step, count) = each((20 * day, "1 h", 21), (20 * day + 1, "2 h", 0))
  tab = open_page("/?view=0-{end}&hours=6-10")
  expect text_of(tab, "#scale").ends_with(step) and tab.count(css(".other-hours")) == count
}
