import test_tabs
import ../calendar { day, hour }
import ../reading_back { go, open_page, text_of }

with test_tabs

test "the handles select a period without a drag, and follow the view once it's cleared" {
  set_time_limit(2m)
  tab = open_page()
  tab.type("Start of the period", "{31 * day}")
  tab.type("End of the period", "{62 * day}")
  expect text_of(tab, "#ranked-period") == "Selected: 1 Jan – 31 Jan · 31 days"
  tab.press_in("End of the period", "left")
  expect text_of(tab, "#ranked-period b") == "1 Jan – 30 Jan"
  tab.type("End of the period", "{31 * day}")
  expect text_of(tab, "#ranked-period b") == "1 Jan"

  go(tab, "Evening")
  tab.click("Clear")
  expect tab.value("Start of the period") == "{31 * day + 18 * hour}"
  tab.press_in("Start of the period", "right")
  expect text_of(tab, "#ranked-period b") == "1 Jan, 18:01 – 24:00"
}
