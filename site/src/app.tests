import test_tabs { css, role, wait }
import ./calendar { day, period_near, whole_winter }
import ./reading_back { cautions_on, go, open_page, point_at_column, table_rows, text_of }
import ./slow_models { expected_rows, invented }

with test_tabs

test "the example in README.md runs as shown" {
  set_time_limit(2m)
  tab = open_page()
  point_at_column(tab, 2, 3, 90)
  tab.pointer_down()
  point_at_column(tab, 2, 9, 90)
  tab.pointer_up()
  expect text_of(tab, "#ranked-period b") == "4 Dec – 10 Dec"
  expect text_of(tab, "#headline") == "Insulate Khonkhor and Guur."
  expect table_rows(tab) == [
    "1 Khonkhor 54.9 100% 2",
    "2 Guur 42.8 100% 3",
    "3 Denj 37.8 100% 4",
    "4 Zakh 34.0 100% 1",
    "5 Bulag 0.3 100% 5",
    "6 Salkhit 0.0 100% 6",
  ]
  expect cautions_on(tab) == ["Ranked day by day, Guur would be paid on only 3 of 7 days."]
  go(tab, "Mornings 06–10")
  expect text_of(tab, "#headline") == "Insulate Denj and Khonkhor."
  expect tab.address().contains("&rank=4320-14400&")
}

test "the keys do what the help says, but not from behind it" {
  set_time_limit(2m)
  tab = open_page()
  for key in ["e", "]", "]", "[", "i"] { tab.press(key) }
  expect text_of(tab, "#in-view") == "16 Jan, 19:30 – 22:30"
  tab.press("o")
  expect text_of(tab, "#in-view") == "16 Jan, 18:00 – 24:00"
  for key in ["w", "1", "2", "3", "2"] { tab.press(key) }
  expect text_of(tab, "#in-view") == "1 Dec – 28 Feb"
  expect text_of(tab, ".legend [aria-pressed=false] b") == "Citywide haze | Stove plumes"

  tab.press_in("Lane of Denj 1", "enter")
  tab.type("End of the period", "1440")
  tab.click("How it works")
  expect tab.count(css("dl.shortcuts dt")) == commands.size
  tab.press("escape")
  expect tab.count(role(:dialog)) == 0 and text_of(tab, "#ranked-period b") == "1 Dec"

  // Escape backs out of one thing at a time.
  tab.press("escape")
  expect text_of(tab, "#ranked-period b") == "1 Dec – 28 Feb" and tab.count(css(".close-up")) == 1
  tab.press("escape")
  expect tab.count(css(".close-up")) == 0
}

test "a link opens on its own winter and period, and a reload keeps what has changed since" {
  set_time_limit(2m)
  tab = open_page("/?winter=2&view=0-10080&rank=1440-4320&budget=1")
  expect text_of(tab, "#in-view") == "1 Dec – 7 Dec"
  expect text_of(tab, ".budget [aria-pressed=true]") == "1"
  expect table_rows(tab) == expected_rows(invented(2), period_near(day, 2 * day))

  tab.click("Clear")
  go(tab, "Later")
  expect tab.address() == "/?winter=2&view=10080-20160&rank=&budget=1"
  tab.reload()
  expect text_of(tab, "#ranked-period") == "In view: 8 Dec – 14 Dec · 7 days"
}

test "another winter puts out the stove, and a second press starts afresh" {
  set_time_limit(2m)
  tab = open_page()
  go(tab, "Try to fool it")
  go(tab, "Winter")
  tab.click("Invent another winter")
  wait(500ms)
  expect tab.count(css(".stove")) == 0 and tab.is_disabled("Light a stove beside it")
  tab.click("Invent another winter")
  wait(4s)
  expect table_rows(tab) == expected_rows(invented(3), whole_winter)
}

test "the last winter is followed by the first, with the same money and hours" {
  set_time_limit(2m)
  tab = open_page("/?winter=9999&hours=6-10&budget=1")
  expect table_rows(tab)[0].starts_with("1 Denj 127.7 ")
  tab.click("Invent another winter")
  wait(4s)
  expect tab.is_visible("No. 1") and table_rows(tab)[0].starts_with("1 Denj 132.3 ")
  expect tab.address() == "/?winter=1&view=0-129600&rank=&budget=1&hours=6-10"
}

test "the page fits a phone and a tablet" {
  set_time_limit(2m)
  tab = open_page()
  go(tab, "Try to fool it")
  for width in [360, 700, 1024] {
    tab.resize(width, 800)
    expect not tab.overflows_horizontally(css("html"))
      and not tab.overflows_horizontally(css(".ranking"))
  }
}

test "the hours and both charts fit a phone, and a day is wide enough to tap" {
  set_time_limit(2m)
  tab = open_page()
  for width in [1024, 700, 360] {
    tab.resize(width, 800)
    for part in ["html", ".hour-picker", ".hour-chart"] {
      expect not tab.overflows_horizontally(css(part))
    }
  }

  tab.tap("Evenings 18–24")
  expect tab.bounding_box(css("#day-42")).width >= 24.0
  tab.tap(css("#day-42"))
  expect text_of(tab, "#ranked-period b") == "12 Jan, 18:00 – 24:00"
}

test "on a phone, the last chart can be scrolled clear of the stove's report" {
  set_time_limit(2m)
  tab = open_page("/?view=0-10080&hours=22-6")
  tab.click("Lane of Denj 1")
  tab.click("Light a stove beside it")
  tab.resize(360, 800)
  (whole, chart) = (tab.bounding_box(css(".page")), tab.bounding_box(css(".day-chart")))
  expect whole.y + whole.height - (chart.y + chart.height)
    >= 800.0 - tab.bounding_box(css(".stove")).y
}

test "the hours, the advice and the table are on a laptop's first screen" {
  set_time_limit(2m)
  tab = open_page("/?rank=4321-100000&budget=3&hours=22-6")
  tab.resize(1280, 800)
  for part in [".hour-picker", "#counted", "#headline", ".ranking"] {
    box = tab.bounding_box(css(part))
    expect box.y >= 0.0 and box.y + box.height <= 800.0
  }
}

test "nothing that a person does at random breaks the page" {
  set_time_limit(5m)
  tab = open_page()
  tab.run_random_steps(40)
  wait(4s)
  expect tab.count(css(".lane")) == 30 and table_rows(tab).size == 6
}
