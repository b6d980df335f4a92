import test_tabs { css, role }
import ./reading_back { open_page, text_of }

with test_tabs

test "the keys do what the help says, but not from behind it" {
  set_time_limit(2m)
  tab = open_page()
  for key in ["e", "]", "]", "[", "i"] { tab.press(key) }
  expect text_of(tab, "#in-view") == "16 Jan, 19:30 – 22:30"
  tab.press("o")
  expect text_of(tab, "#in-view") == "16 Jan, 18:00 – 24:00"
  for key in ["w", "1", "2", "3", "2"] { tab.press(key) }
  expect text_of(tab, "#in-view") == "1 Dec – 28 Feb"
  expect text_of(tab, ".legend [aria-pressed=false] b") == "Citywide haze | Stove plumes"

  tab.press_in("Lane of Denj 1", "enter")
  tab.type("End of the period", "1440")
  tab.click("How it works")
  expect tab.count(css("dl.shortcuts dt")) == commands.size
  tab.press("escape")
  expect tab.count(role(:dialog)) == 0 and text_of(tab, "#ranked-period b") == "1 Dec"

  // Escape backs out of one thing at a time.
  tab.press("escape")
  expect text_of(tab, "#ranked-period b") == "1 Dec – 28 Feb" and tab.count(css(".close-up")) == 1
  tab.press("escape")
  expect tab.count(css(".close-up")) == 0
}
