import test_tabs { BrowserTab, css }
import ../calendar { Period, whole_winter }
import ../minute { Minute }
import ../reading_back { open_page, style_number }
import ../slow_models { by_the_clock, expected_adds, invented }

with test_tabs

// A neighborhood's 24 cells.
fn column(tab: BrowserTab, area: Neighborhood) -> List<Text> {
  tab.texts(css(".hour-chart tbody tr > :nth-child({Int(area) + 2})"))
}

fn expected_column(minutes: [Minute], period: Period, area: Neighborhood) -> List<Text> {
  List.filled_by(24, start => {
    during = by_the_clock(minutes, period, start, start + 1)
    if during.is_empty() { return "" }
    expected_adds(during, area)?.to_fixed(1) else "unknown"
  })
}

fn marked(tab: BrowserTab) -> List<Text> {
  tab.texts(css(".hour.marked")).map(label => label.first_bytes(2))
}

test "the typical day has the same figures whatever hours are chosen, and marks those" {
  set_time_limit(2m)
  tab = open_page()
  figures = Neighborhood.all.map(area => column(tab, area))
  expect [figures[1][7], figures[3][12], figures[2][20]] == ["157.6", "82.1", "218.4"]
  expect figures[4] == expected_column(invented(), whole_winter, :guur) and marked(tab).size == 24

  // The bars are on one scale, to within the figures' rounding.
  most = figures.flat_map(cells => cells.filter_map(cell => cell.to_float())).max() else 0.0
  for (row, cell, figure) in [(8, 3, 157.6), (13, 5, 82.1), (21, 4, 218.4)] {
    bar = style_number(tab, ".hour-chart tbody tr:nth-of-type({row}) > :nth-child({cell}) .bar")
    expect (bar - 100.0 * figure / most).abs() < 0.1
  }

  tab.click("Mornings 06–10")
  expect Neighborhood.all.map(area => column(tab, area)) == figures
  expect marked(tab) == ["06", "07", "08", "09"]
  tab.click("Nights 22–06")
  expect marked(tab) == ["00", "01", "02", "03", "04", "05", "22", "23"]
}

test "an hour that's untouched, one that's unknown and one that adds nothing all look different" {
  set_time_limit(2m)
  tab = open_page("/?view=61560-61920&hours=6-10")
  for area in Neighborhood.all {
    expect column(tab, area)[..18] == [""; 18] and column(tab, area)[19..21] == ["unknown"; 2]
  }

  expect column(tab, :khonkhor)[18..22] == ["195.0", "unknown", "unknown", "239.7"]
  expect column(tab, :salkhit)[18..22] == ["0.0", "unknown", "unknown", "0.0"]
  expect tab.count(css(".hour-chart .bar")) == 24 and tab.count(css(".hour-chart .unsplit")) == 12
}

// The blackout has just over half of the first period's minutes from 19 to 20, and half of the
// second's.
test "the typical day follows a period that ends partway through an hour" {
  set_time_limit(2m)
  (tab, minutes) = (open_page("/?view=62880-63240&rank=61650-63240"), invented())
  for end in [63089, 63090, 62881] {
    tab.type("End of the period", "{end}")
    expect (column(tab, :khonkhor)[19] == "unknown") == (end < 63090)
    for area in Neighborhood.all {
      expect column(tab, area) == expected_column(minutes, Period { start: 61650, end }, area)
    }
  }
}
