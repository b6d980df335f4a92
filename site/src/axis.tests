import ./calendar { period_near, whole_winter }

fn labels(shown: Period) -> Text { ticks(shown).map(tick => tick.label).join(", ") }

expect labels(whole_winter) == "1 Dec, 15 Dec, 29 Dec, 12 Jan, 26 Jan, 9 Feb, 23 Feb"
expect labels(period_near(21 * hour + 1, 5 * hour)) == "22:00, 23:00, 2 Dec, 01:00, 02:00"
expect percent_across(period_near(100, 200), 150) == 25.0
