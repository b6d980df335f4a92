import test_tabs { css, open_tab, wait }
import ../calendar { day, hour, period_near, whole_winter }
import ../district { Neighborhood }
import ../reading_back { cautions_on, go, open_page, style_number, table_rows, text_of }
import ../slow_models { by_the_clock, expected_rows, invented, rows_for }

with test_tabs

test "the ranking and the advice follow the view and the budget" {
  set_time_limit(2m)
  (tab, minutes) = (open_page(), invented())
  expect table_rows(tab) == expected_rows(minutes, whole_winter)
  expect text_of(tab, "#headline") == "Insulate Khonkhor and Guur."
  expect text_of(tab, ".remark") == "A plain average of the readings would have sent money to Zakh."
  expect text_of(tab, ".surface .place") == "6 | 3 | 1 | 4 | 2 | 5"

  expect text_of(tab, ".surface .paid") == "1 | 2"

  // The bars are in proportion to the figures, to within their rounding.
  figures = tab.texts(css(".amount b")).filter_map(figure => figure.to_float())
  for row in 0..6 {
    bar = style_number(tab, ".ranking tbody tr:nth-of-type({row + 1}) .track span")
    expect (bar - 100.0 * figures[row] / figures[0]).abs() < 0.2
  }

  tab.click("Money for 1")
  expect text_of(tab, "#headline") == "Insulate Khonkhor." and text_of(tab, ".remark") == ""
  tab.click("Money for 3")
  expect text_of(tab, "#headline") == "Insulate Khonkhor, Guur and Denj."
  expect text_of(tab, ".ranking .paid") == "1 | 2 | 3"

  go(tab, "Evening")
  expect text_of(tab, "#ranked-period") == "In view: 15 Jan, 18:00 – 24:00 · 6 h"
  expect table_rows(tab) == expected_rows(minutes, period_near(45 * day + 18 * hour, 6 * hour))
}

test "no advice is given from half of a winter" {
  set_time_limit(2m)
  tab = open_tab("/")
  wait(100ms)
  expect text_of(tab, "#headline") == "Inventing the winter…"
  wait(1s)
  expect text_of(tab, "#headline") == "Insulate Khonkhor and Guur."
}

test "a tie for first place is paid once the money covers both" {
  set_time_limit(2m)
  tab = open_page("/?rank=58095-58110&budget=1")
  rows = table_rows(tab)
  expect rows[0].starts_with("1 Denj 117.3 ") and rows[1].starts_with("1 Khonkhor 117.3 ")
  expect rows[2].starts_with("3 Guur ") and text_of(tab, "#headline") == "It's a tie."
  expect tab.texts(css(".remark"))[0]
    == "Denj and Khonkhor are tied, and the money won't cover them all."
  tab.click("Money for 2")
  expect text_of(tab, "#headline") == "Insulate Denj and Khonkhor."
  expect tab.count(css(".remark")) == 0
}

test "nobody is paid if nobody adds anything, though a plain average would pay two" {
  set_time_limit(2m)
  tab = open_page("/?rank=47697-47698")
  rows = table_rows(tab)
  for row, area in Neighborhood.all { expect rows[row].starts_with("1 {area.label} 0.0 ") }
  expect text_of(tab, "#headline") == "No neighborhood stands out."
  expect text_of(tab, ".remark")
    == "A plain average of the readings would have sent money to Khonkhor and Guur."
}

test "the nights count from the winter's first minute" {
  set_time_limit(2m)
  tab = open_page("/?hours=22-6")
  expect text_of(tab, "#counted") == "Hours: 22–06 · 43,200 minutes count"
  rows = table_rows(tab)
  expect rows[0].starts_with("1 Khonkhor 47.2 ") and rows[1].starts_with("2 Guur 34.5 ")
  expect rows == rows_for(by_the_clock(invented(), whole_winter, 22, 6))
}

test "the half and the nine tenths are shares of the minutes that count" {
  set_time_limit(2m)
  whole_day = open_page("/?view=60480-61920")
  expect text_of(whole_day, "#headline") == "Insulate Khonkhor and Denj."
  expect table_rows(whole_day).all(row => row.contains(" 91% "))
    and cautions_on(whole_day).is_empty()

  evening = open_page("/?view=60480-61920&hours=18-24")
  expect text_of(evening, "#headline") == "Insulate Khonkhor and Guur."
  expect evening.texts(css(".amount b"))[..2] == ["196.7", "116.3"]
  expect cautions_on(evening) == [
    "Salkhit, Denj, Khonkhor, Zakh, Guur and Bulag are ranked on 66% of the counted minutes. "
      + "Their smokiest hours may be missing.",
  ]

  blackout = open_page("/?view=60480-61920&hours=19-21")
  expect text_of(blackout, "#headline") == "Nobody can be ranked."
  expect cautions_on(blackout)
    == ["Too few sensors were reporting for most of the counted minutes."]
  expect blackout.count(css("#unknown-haze")) == 1 and blackout.count(css(".valley .unsplit")) == 7
}

test "if no minute counts, everything is unknown and the sensors aren't blamed" {
  set_time_limit(2m)
  tab = open_page("/?view=61560-61920&hours=6-10")
  expect text_of(tab, "#counted") == "Hours: 06–10 · no minute counts"
  expect text_of(tab, "#headline") == "Nobody can be ranked."
  expect table_rows(tab) == Neighborhood.all.map(area => "– {area.label} unknown – –")
  expect text_of(tab, ".remark")
    == "This period has none of the hours 06–10, so there's nothing to rank."
  expect tab.count(css("#unknown-haze")) == 1 and tab.count(css(".valley .unsplit")) == 7
}
