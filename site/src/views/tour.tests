import test_tabs { css, open_tab }
import ../calendar { day, hour, period_near }
import ../district { all_sensors }
import ../reading_back { go, open_page, table_rows, text_of }

with test_tabs

test "each sight sets the page up afresh, and its caption goes when it's no longer true" {
  set_time_limit(2m)
  tab = open_page()
  hint = text_of(tab, "#caption")
  tab.click("Stove plumes")
  tab.type("End of the period", "1440")
  go(tab, "The busiest stove")
  expect text_of(tab, "#caption").starts_with("Zakh")
    and text_of(tab, ".close-up h4").starts_with("Zakh")
  expect text_of(tab, "#ranked-period").starts_with("In view")
    and tab.count(css("#lane-0 .plume")) == 1

  go(tab, "Try to fool it")
  expect text_of(tab, ".stove p").contains("Salkhit climbs from rank 6 to")
  expect text_of(tab, ".stove p").ends_with("it stays at rank 6.")
  expect text_of(tab, "#caption").starts_with("A stove has been lit")
  tab.click("Put it out")
  expect text_of(tab, "#caption") == hint

  go(tab, "Try to fool it")
  go(tab, "The blackout")
  expect text_of(tab, "#in-view") == "12 Jan, 18:00 – 24:00"
  expect tab.count(css(".stove")) == 0 and tab.count(css(".close-up")) == 0
  expect text_of(tab, ".tour [aria-current=true]") == "The blackout"
  expect text_of(tab, "#caption").ends_with("The stripes are estimates.")
  expect tab.count(css("#lane-10 .estimated")) == 1
  go(tab, "Later")
  expect text_of(tab, "#caption") == hint
}

test "the worst evening's caption gives the district's average" {
  set_time_limit(2m)
  tab = open_page()
  go(tab, "The worst evening")
  expect text_of(tab, "#in-view") == "21 Jan, 18:00 – 24:00"
  expect text_of(tab, "#caption")
    == "The district averaged 389 µg/m³. Peel off the haze to see who added the rest."
  rows = table_rows(tab)
  expect rows[0].starts_with("1 Khonkhor 524.9 ") and rows[1].starts_with("2 Guur 262.0 ")
}

test "there's nothing to visit until the winter has been invented" {
  expect open_tab("/").is_disabled("The worst evening")
}

test "the stove's caption doesn't come back for a stove on another evening" {
  set_time_limit(2m)
  tab = open_page()
  hint = text_of(tab, "#caption")
  for button in [
    "Try to fool it",
    "Later",
    "Put the stove out",
    "Light a stove beside it",
    "Earlier",
  ] {
    go(tab, button)
  }

  expect text_of(tab, "#in-view") == "9 Dec, 18:00 – 24:00"
    and tab.has_text(css(".stove"), "10 Dec")
  expect text_of(tab, "#caption") == hint
}

test "a caption only stays while the period and the stove are as its visit left them" {
  (visited, other) = (period_near(0, hour), period_near(day, hour))
  (sight, ranked) = (each(Sight.all), each(visited, other))
  visit = Visit { sight, period: visited, sensor: all_sensors[0], caption: "" }
  lit = Stove { sensor: all_sensors[each(0, 1)], period: each(visited, other) }
  stove = each(none, some(lit))

  is_its_own_stove = stove is not none and lit.sensor == all_sensors[0] and lit.period == visited
  expect is_current(visit, ranked, stove)
    == (ranked == visited and if sight == :decoy { is_its_own_stove } else { stove is none })
}
