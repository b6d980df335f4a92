import test_tabs { open_tab }
import ../calendar { day, hour }
import ../reading_back { go, open_page, text_of }

with test_tabs

test "the handles select a period without a drag, and follow the view once it's cleared" {
  set_time_limit(2m)
  tab = open_page()
  tab.type("Start of the period", "{31 * day}")
  tab.type("End of the period", "{62 * day}")
  expect text_of(tab, "#ranked-period") == "Selected: 1 Jan – 31 Jan · 31 days"
  tab.press_in("End of the period", "left")
  expect text_of(tab, "#ranked-period b") == "1 Jan – 30 Jan"
  tab.type("End of the period", "{31 * day}")
  expect text_of(tab, "#ranked-period b") == "1 Jan"

  go(tab, "Evening")
  tab.click("Clear")
  expect tab.value("Start of the period") == "{31 * day + 18 * hour}"
  tab.press_in("Start of the period", "right")
  expect text_of(tab, "#ranked-period b") == "1 Jan, 18:01 – 24:00"
}

test "zooming in to adjust the end of a long period leaves its start alone" {
  tab = open_tab("/?view=89040-89280&rank=44640-89280")
  expect text_of(tab, "#ranked-period b") == "1 Jan – 31 Jan"
  tab.press_in("End of the period", "left")
  expect text_of(tab, "#ranked-period b") == "1 Jan, 00:00 – 31 Jan, 23:59"
}

test "moving the start of one hour in a view of days leaves its end alone" {
  tab = open_tab("/?rank=65940-66000")
  expect text_of(tab, "#ranked-period b") == "15 Jan, 19:00 – 20:00"
  tab.press_in("Start of the period", "left")
  expect text_of(tab, "#ranked-period b") == "14 Jan, 00:00 – 15 Jan, 20:00"
}
