import test_tabs { css }
import ../calendar { day, hour, period_near }
import ../district { all_sensors }
import ../reading_back { go, lane_top, open_page, table_rows, text_of }
import ../slow_models { expected_rows, invented }
import ../stove { with_stove }

with test_tabs

expect change(2, 3) == "drops from rank 2 to 3"
expect change(none, none) == "can't be ranked"

test "a stove that burns all winter fools the plain average, and not the ranking" {
  set_time_limit(2m)
  tab = open_page()
  before = table_rows(tab)
  tab.click("Lane of Salkhit 1")
  layers = tab.texts(css(".close-up p"))
  tab.click("Light a stove beside it")
  expect text_of(tab, ".stove p")
    == "Your stove beside Salkhit 1 burns through 1 Dec – 28 Feb. These ranks are for all day. "
      + "By a plain average, Salkhit climbs from rank 6 to 1. By its own smoke, it stays at rank 6."
  expect table_rows(tab)[5].starts_with("6 Salkhit") and table_rows(tab)[5].ends_with("% 1")
  expect tab.texts(css(".close-up p"))[3] != layers[3] and layers[3].starts_with("+ Stove plumes")
  tab.click("Put it out")
  expect tab.texts(css(".close-up p")) == layers
  expect table_rows(tab) == before and tab.count(css(".stove")) == 0
}

test "a second stove puts out the first, and none can be lit beside a silent sensor" {
  set_time_limit(2m)
  (tab, minutes) = (open_page(), invented())
  (first, evening) = (all_sensors[5], 45 * day + 18 * hour)
  go(tab, "Evening")
  tab.click("Lane of Denj 1")
  tab.click("Light a stove beside it")
  tab.click("Lane of Guur 3")
  expect lane_top(tab, first, :plume, evening + 1) > 2400
  tab.click("Light a stove beside it")
  expect some(lane_top(tab, first, :plume, evening + 1)) == minutes[evening + 1].reading(first)
  stoked = with_stove(minutes[evening..evening + 6 * hour], all_sensors[22])
  expect table_rows(tab) == expected_rows(stoked, period_near(0, 6 * hour))

  // The stove is put out where it was lit, though the view has moved on.
  go(tab, "Later")
  tab.click("Put the stove out")
  go(tab, "Earlier")
  expect table_rows(tab) == expected_rows(minutes, period_near(evening, 6 * hour))

  tab.click("Lane of Zakh 1")
  expect tab.is_disabled("Light a stove beside it")
}

test "the stove burns through its whole period, and its report follows the hours" {
  set_time_limit(2m)
  tab = open_page("/?view=60480-61920&hours=18-24")
  tab.click("Lane of Zakh 1")
  tab.click("Light a stove beside it")
  opening = "Your stove beside Zakh 1 burns through 12 Jan."
  expect text_of(tab, ".stove p")
    == "{opening} These ranks are for the hours 18–24. "
      + "By a plain average, Zakh climbs from rank 3 to 2. By its own smoke, it stays at rank 5."
  tab.click("All day")
  expect text_of(tab, ".stove p")
    == "{opening} These ranks are for all day. "
      + "By a plain average, Zakh climbs from rank 4 to 1. By its own smoke, it stays at rank 4."
  tab.click("Put it out")
  expect table_rows(tab)[3].starts_with("4 Zakh 12.8 ")
}

test "a stove that burns in none of the hours has no ranks to compare" {
  set_time_limit(2m)
  tab = open_page()
  go(tab, "Try to fool it")
  tab.click("Mornings 06–10")
  expect text_of(tab, ".stove p")
    .ends_with("24:00. That has none of the hours 06–10, so there are no ranks to compare.")
}

test "a stove can lower its neighborhood's figure, and cost it its money" {
  set_time_limit(2m)
  tab = open_page("/?view=48600-48960")
  expect text_of(tab, "#headline") == "Insulate Guur and Khonkhor."
  before = table_rows(tab)
  expect before[1].starts_with("2 Khonkhor 51.9 ") and before[2].starts_with("3 Zakh 50.9 ")
  tab.click("Lane of Khonkhor 1")
  tab.click("Light a stove beside it")
  expect table_rows(tab)[2].starts_with("3 Khonkhor 50.4 ")
  expect text_of(tab, "#headline") == "Insulate Guur and Zakh."
  expect text_of(tab, ".stove p").ends_with(
    "By a plain average, Khonkhor climbs from rank 3 to 1. By its own smoke, it drops from rank 2 to 3."
  )
}
