import test_tabs { open_tab, wait }
import ../calendar { Period, day, hour, period_near }
import ../link { period_code, read_link }
import ../reading_back { go, open_page, text_of }

with test_tabs

test "the handles select a period without a drag, and follow the view once it's cleared" {
  set_time_limit(2m)
  tab = open_page()
  tab.type("Start of the period", "{31 * day}")
  tab.type("End of the period", "{62 * day}")
  expect text_of(tab, "#ranked-period") == "Selected: 1 Jan – 31 Jan · 31 days"
  tab.press_in("End of the period", "left")
  expect text_of(tab, "#ranked-period b") == "1 Jan – 30 Jan"
  tab.type("End of the period", "{31 * day}")
  expect text_of(tab, "#ranked-period b") == "1 Jan"

  go(tab, "Evening")
  tab.click("Clear")
  expect tab.value("Start of the period") == "{31 * day + 18 * hour}"
  tab.press_in("Start of the period", "right")
  expect text_of(tab, "#ranked-period b") == "1 Jan, 18:01 – 24:00"
}

test "zooming in to adjust the end of a long period leaves its start alone" {
  tab = open_tab("/?view=89040-89280&rank=44640-89280")
  expect text_of(tab, "#ranked-period b") == "1 Jan – 31 Jan"
  tab.press_in("End of the period", "left")
  expect text_of(tab, "#ranked-period b") == "1 Jan, 00:00 – 31 Jan, 23:59"
}

test "moving the start of one hour in a view of days leaves its end alone" {
  tab = open_tab("/?rank=65940-66000")
  expect text_of(tab, "#ranked-period b") == "15 Jan, 19:00 – 20:00"
  tab.press_in("Start of the period", "left")
  expect text_of(tab, "#ranked-period b") == "14 Jan, 00:00 – 15 Jan, 20:00"
}

// The views have columns of a minute, 5 minutes and a day. The periods lie inside them, across
// either edge, round them and beside them, and one is shorter than a column.
test "a handle moves its own end, the way that it's pushed" {
  set_time_limit(2m)
  view = period_near(10 * day + 7, each(6 * hour, day, 70 * day))
  (inside, far) = (view.start + view.length() / 3, view.end + 2 * day + 1)
  (start, end) = each(
    (inside, inside + view.length() / 3),
    (inside, inside + 1),
    (3, inside),
    (inside, far),
    (3, far),
    (3, day),
    (far, far + day),
  )
  var before = Period { start, end }
  tab = open_tab("/?view={period_code(view)}&rank={period_code(before)}")

  // The handles don't need the winter, which is invented as frames are drawn.
  tab.set_frame_rate(1)
  for key in ["left", "right"] {
    for handle in ["Start", "End"] {
      tab.press_in("{handle} of the period", key)
      wait(450ms)
      after = selected_in(tab.address())
      (was, now) = if handle == "Start" {
        (before.start, after.start)
      } else {
        (before.end, after.end)
      }

      expect if handle == "Start" { after.end == before.end } else { after.start == before.start }
      expect if key == "right" { now >= was } else { now <= was }

      // It has to move if it's in view, and isn't pushed against the other.
      expect now != was or not view.has(was) or before.length() < view.length() / 4
      before = after
    }
  }
}

fn selected_in(address: Str) -> Period {
  link = read_link(
    name => address.split('&').list().filter_map(part => part.strip_prefix("{name}=")).first()
  )
  link.selected else panic("a period is selected")
}
