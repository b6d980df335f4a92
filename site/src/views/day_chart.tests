import test_tabs { BrowserTab, css, wait }
import ../minute { Minute }
import ../reading_back { open_page, table_rows, text_of }
import ../slow_models { expected_adds, invented }

with test_tabs

fn scores(tab: BrowserTab) -> List<Text> { tab.texts(css(".scores li")) }

test "each neighborhood's paid days follow the hours and the budget" {
  set_time_limit(2m)
  tab = open_page()
  expect tab.count(css(".days button")) == 90
  expect scores(tab) == [
    "Salkhit 0 of 89", "Denj 41 of 88", "Khonkhor 57 of 88", "Zakh 29 of 90", "Guur 53 of 90",
    "Bulag 0 of 88",
  ]
  tab.click("Mornings 06–10")
  expect scores(tab)[1] == "Denj 75 of 87"

  tab.click("Money for 1")
  minutes = invented()
  marks = List.filled_by(90, date => expected_marks(minutes[1440 * date + 360..1440 * date + 600]))
  for date, column in marks {
    expect tab.count(css("#day-{date} {column.join(" + ")}")) == 1
  }

  expect scores(tab)[1] == "Denj {marks.count(column => column[1] == ".paid")} of 87"
}

// With money for one, worked out without the page's ranking.
fn expected_marks(during: [Minute]) -> List<Text> {
  adds = Neighborhood.all.map(area => expected_adds(during, area))
  ranked = adds.filter_map(own => own)
  adds.map(figure => {
    own = figure else return ".unranked"
    if own > 0.0 and ranked.count(rival => rival >= own) == 1 { ".paid" } else { ".unpaid" }
  })
}

test "a night is named for the date on which it starts, and a press selects it" {
  set_time_limit(2m)
  tab = open_page("/?hours=22-6")
  expect tab.count(css(".days button")) == 89 and scores(tab)[2] == "Khonkhor 69 of 87"
  expect tab.name_of(css("#day-0")).starts_with("1 Dec.")
    and tab.name_of(css("#day-88")).starts_with("27 Feb.")
  tab.click("12 Jan. Paid: Khonkhor and Guur. Not paid: Salkhit, Denj, Zakh and Bulag.")
  wait(1s)
  expect tab.address() == "/?winter=1&view=0-129600&rank=61800-62280&budget=2&hours=22-6"
  rows = table_rows(tab)
  expect rows[0].starts_with("1 Khonkhor 64.0 ") and rows[1].starts_with("2 Guur 38.5 ")
  expect tab.count(css(".day-chart")) == 0
}

test "a screen reader hears who is paid on a day, who isn't and who is unranked" {
  set_time_limit(2m)
  expect open_page("/?hours=18-24").name_of(css("#day-45"))
    == "15 Jan. Paid: Khonkhor and Guur. Not paid: Salkhit, Denj and Bulag. Unranked: Zakh."
}

test "the keyboard reaches every day from one stop, and keeps the focus when it selects one" {
  set_time_limit(2m)
  tab = open_page()
  tab.press_in(css("#day-0"), "end")
  tab.press("left")
  expect tab.is_focused(css("#day-88")) and tab.count(css(".days [tabindex='0']")) == 1
  expect text_of(tab, "#noticed-day").starts_with("27 Feb. Paid: ")
  tab.press("enter")
  expect text_of(tab, "#ranked-period") == "Selected: 27 Feb · 1 day"
    and tab.is_focused(css("#ranked-period"))
  tab.press("escape")
  expect tab.count(css(".days button")) == 90
}

test "it takes two whole days" {
  set_time_limit(2m)
  tab = open_page("/?view=2760-3240&rank=1320-3240&hours=22-6")
  expect text_of(tab, ".days small") == "1 Dec | 2 Dec"
  tab.press_in("End of the period", "left")
  expect tab.count(css(".day-chart")) == 0
}
