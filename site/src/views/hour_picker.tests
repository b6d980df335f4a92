import test_tabs { css, wait }
import ../calendar { day, period_near, whole_winter }
import ../reading_back { cautions_on, go, open_page, table_rows, text_of }
import ../slow_models { by_the_clock, invented, rows_for }

with test_tabs

test "one press ranks the mornings, or midday" {
  set_time_limit(2m)
  tab = open_page("/?hours=6-6")
  expect text_of(tab, ".hour-picker [aria-pressed=true]") == "All day"
  expect text_of(tab, "#counted") == "Hours: all day · 129,600 minutes count"
  expect text_of(tab, "#headline") == "Insulate Khonkhor and Guur." and cautions_on(tab).is_empty()

  go(tab, "Mornings 06–10")
  expect tab.address().ends_with("&hours=6-10")
  expect text_of(tab, "#counted") == "Hours: 06–10 · 21,600 minutes count"
  expect text_of(tab, "#headline") == "Insulate Denj and Khonkhor."
    and text_of(tab, ".remark") == ""
  expect table_rows(tab)[..4]
    == ["1 Denj 132.3 96% 1", "2 Khonkhor 70.3 97% 2", "3 Guur 55.2 100% 4", "4 Zakh 34.2 100% 3"]

  tab.press_in("Midday 11–15", "enter")
  expect text_of(tab, "#headline") == "Insulate Zakh and Guur."
  expect cautions_on(tab) == ["It's a close call between Guur and Denj."]
  expect tab.texts(css(".amount b"))[1..3] == ["20.2", "17.6"]

  go(tab, "All day")
  expect not tab.address().contains("hours")
}

test "any hours stay through zooming, selecting, another winter and a reload" {
  set_time_limit(2m)
  tab = open_page()
  tab.click("Evenings 18–24")
  expect (tab.value("Start of the hours"), tab.value("End of the hours")) == ("18", "24")
  tab.type("Start of the hours", "23:00")
  tab.type("End of the hours", "02:00")
  expect tab.count(css("option[disabled]")) == 2
  expect tab.count(css(".hour-picker [aria-pressed=true]")) == 0
  expect table_rows(tab) == rows_for(by_the_clock(invented(), whole_winter, 23, 2))

  go(tab, "Week")
  tab.type("End of the period", "{45 * day + 30}")
  tab.click("Invent another winter")
  wait(4s)
  expect table_rows(tab)
    == rows_for(by_the_clock(invented(2), period_near(42 * day, 3 * day + 30), 23, 2))
  tab.reload()
  expect text_of(tab, "#counted") == "Hours: 23–02 · 570 minutes count"
}

test "a sight goes back to all day, and its caption goes when the hours change" {
  set_time_limit(2m)
  (tab, usual) = (open_page("/?hours=6-10"), open_page())
  hint = text_of(tab, "#caption")
  go(tab, "The blackout")
  go(usual, "The blackout")
  expect text_of(tab, ".hour-picker [aria-pressed=true]") == "All day"
  expect tab.screen() == usual.screen() and text_of(tab, "#caption") != hint
  tab.click("Nights 22–06")
  expect text_of(tab, "#caption") == hint
}

test "typing an hour into a list doesn't peel a layer" {
  set_time_limit(2m)
  tab = open_page()
  tab.press_in("Start of the hours", "2")
  expect tab.count(css(".legend [aria-pressed=false]")) == 0
  tab.press_in("All day", "2")
  expect tab.count(css(".legend [aria-pressed=false]")) == 1
}
