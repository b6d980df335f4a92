import test_tabs { css }
import ../district { all_sensors }
import ../reading_back { cautions_on, open_page, table_rows, text_of }
import ../slow_models { invented }
import ../stove { with_stove }

with test_tabs

fn without(name: Str) -> Text {
  "The haze was found without {name} for over a tenth of the period, so the figures may be too low."
}

fn disputed(name: Str, share: Str) -> Text {
  "{name}'s sensors agreed on nothing in {share} minutes. "
    + "Such minutes count as 0, so its figure may be too low."
}

test "six kinds of remark come in their own order" {
  set_time_limit(2m)
  tab = open_page("/?rank=97670-97680&budget=3")
  expect text_of(tab, "#headline") == "Insulate Guur, Denj and Bulag."
  expect tab.texts(css(".remark")) == [
    "It's a close call between Bulag and Salkhit.",
    "Khonkhor can't be ranked: too few sensors were reporting for most of this period.",
    "Denj's sensors agreed on nothing in 6 of 10 minutes, and Zakh's in 6. "
      + "Such minutes count as 0, so their figures may be too low.",
    "The haze fell to 0 in 3 of 10 minutes, when sensors disagreed, so the figures may be too high.",
    without("Khonkhor"),
    "A plain average of the readings would have sent money to Zakh.",
  ]
}

test "a neighborhood that was dark all evening is ranked with a caution" {
  set_time_limit(2m)
  tab = open_page("/?winter=4&view=11520-12960")
  expect text_of(tab, "#headline") == "Insulate Denj and Guur."
  expect cautions_on(tab) == [
    "Khonkhor is ranked on 68% of the period. Its smokiest hours may be missing.",
    without("Khonkhor"),
  ]
}

test "nine tenths of a period need no caution, and a minute less does" {
  set_time_limit(2m)
  tab = open_page("/?winter=4&rank=12412-12512")
  expect table_rows(tab).any(row => row.contains("Khonkhor") and row.contains(" 90% "))
  expect cautions_on(tab).is_empty()
  expect cautions_on(open_page("/?winter=4&rank=12413-12513")) == [
    "Khonkhor is ranked on 89% of the period. Its smokiest hours may be missing.",
    without("Khonkhor"),
  ]
}

test "an evening with a blackout in it has one caution for all six" {
  set_time_limit(2m)
  expect cautions_on(open_page("/?view=61560-61920")) == [
    "Salkhit, Denj, Khonkhor, Zakh, Guur and Bulag are ranked on 66% of the period. "
      + "Their smokiest hours may be missing.",
  ]
}

test "the blackout has no haze to doubt" {
  set_time_limit(2m)
  expect cautions_on(open_page("/?view=61620-61740"))
    == ["Too few sensors were reporting for most of this period."]
}

test "a haze that was found without a clean neighborhood is doubted" {
  set_time_limit(2m)
  expect cautions_on(open_page("/?view=69480-69720")) == [
    "Bulag can't be ranked: too few sensors were reporting for most of this period.",
    without("Bulag"),
  ]
}

test "a haze that fell to 0 is doubted in one minute of nine, and not in one of ten" {
  set_time_limit(2m)
  expect cautions_on(open_page("/?rank=72481-72490")) == [
    "Salkhit's sensors agreed on nothing in 3 of 9 minutes, and Zakh's in 1. "
      + "Such minutes count as 0, so their figures may be too low.",
    "The haze fell to 0 in 1 of 9 minutes, when sensors disagreed, so the figures may be too high.",
  ]
  expect cautions_on(open_page("/?rank=72481-72491")) == [disputed("Salkhit", "3 of 10")]
}

test "a neighborhood that loses its money while its sensors agree on nothing is named" {
  set_time_limit(2m)
  tab = open_page("/?winter=41&view=64800-66240")
  expect text_of(tab, "#headline") == "Insulate Guur and Khonkhor."
  expect table_rows(tab)[3].starts_with("4 Zakh 45.5 100% ")

  // Bulag's 26 minutes are too few.
  expect cautions_on(tab) == [disputed("Zakh", "223 of 1,440")]
}

test "one remark names all whose sensors often agreed on nothing, with the most minutes first" {
  set_time_limit(2m)
  tab = open_page("/?rank=45060-45120")
  expect text_of(tab, "#headline") == "Insulate Khonkhor and Denj."
  expect table_rows(tab)[2].starts_with("3 Guur 86.3 ")
  expect cautions_on(tab) == [
    "Guur's sensors agreed on nothing in 13 of 60 minutes, and Zakh's in 9. "
      + "Such minutes count as 0, so their figures may be too low.",
  ]
}

test "agreeing on nothing in 6 minutes of 60 needs no caution, and in 7 does" {
  set_time_limit(2m)
  expect cautions_on(open_page("/?rank=42300-42360")).is_empty()
  expect cautions_on(open_page("/?rank=42840-42900")) == [disputed("Zakh", "7 of 60")]
}

test "the whole winter has no caution about agreeing on nothing, in any of the preset hours" {
  set_time_limit(2m)
  tab = open_page()
  for hours in ["Mornings 06–10", "Midday 11–15", "Evenings 18–24", "Nights 22–06", "All day"] {
    tab.click(hours)
    expect not text_of(tab, ".remark").contains("agreed on nothing")
  }
}

test "the minutes of agreeing on nothing are a share of those that count" {
  set_time_limit(2m)
  tab = open_page("/?view=47520-48960")
  expect not text_of(tab, ".remark").contains("agreed on nothing")
  tab.click("Evenings 18–24")
  expect cautions_on(tab)
    == ["It's a close call between Khonkhor and Zakh.", disputed("Zakh", "55 of 360")]
}

test "the minutes of agreeing on nothing include those that your stove causes" {
  set_time_limit(2m)
  tab = open_page("/?rank=42300-42360")
  stoked = with_stove(invented()[42300..42360], all_sensors[15])
  count = stoked.count(minute => minute.levels[3] == some(0))
  tab.click("Lane of Zakh 1")
  tab.click("Light a stove beside it")
  expect count > 6 and cautions_on(tab).has(disputed("Zakh", "{count} of 60"))
  tab.click("Put it out")
  expect cautions_on(tab).is_empty()
}

test "a small figure that's paid ahead of nothing at all is a close call" {
  set_time_limit(2m)
  tab = open_page("/?rank=117375-117390&budget=3")
  expect text_of(tab, "#headline") == "Insulate Zakh, Guur and Khonkhor."
  expect cautions_on(tab) == [
    "It's a close call between Khonkhor and Denj.",
    "Salkhit can't be ranked: too few sensors were reporting for most of this period.",
    without("Salkhit"),
  ]
}

test "one that's paid for a week, but on under half of its days, is cautioned about" {
  set_time_limit(2m)
  tab = open_page("/?rank=4320-14400")
  expect text_of(tab, "#headline") == "Insulate Khonkhor and Guur."
  expect cautions_on(tab) == ["Ranked day by day, Guur would be paid on only 3 of 7 days."]
}

test "six whole days need no such caution, and nor do four of seven" {
  set_time_limit(2m)
  (period, score) = each(("4321-14400", "Guur 2 of 6"), ("2880-12960", "Guur 4 of 7"))
  tab = open_page("/?rank={period}")
  expect tab.texts(css(".scores li"))[4] == score and cautions_on(tab).is_empty()
}
