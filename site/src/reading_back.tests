// Helpers for page tests, which open the page and read back what it has drawn.
import test_tabs { BrowserTab, css, open_tab, wait }
import ./agreement { Smoke }
import ./calendar { Period, winter_days }
import ./district { Neighborhood, Sensor }
import ./invent/inventor { Inventor }
import ./layer { Layer }
import ./minute { Minute }

// Opens the page, and waits until it has invented its winter.
pub fn open_page(address: Str = "/") -> BrowserTab {
  tab = open_tab(address)
  wait(1s)

  // Every frame of a glide redraws the lanes, and a test has no need for sixty a second.
  tab.set_frame_rate(5)
  tab
}

// Presses a button, and waits for the lanes to come to rest.
pub fn go(tab: BrowserTab, button: Str) {
  tab.click(button)
  wait(1s)
}

pub fn text_of(tab: BrowserTab, selector: Str) -> Text { tab.texts(css(selector)).join(" | ") }

// The same minutes as the page invents, for a test to work its answers out from.
pub fn invented(seed: Int = 1) -> List<Minute> {
  inventor = Inventor(seed)
  var minutes = List<Minute>()
  for date in 0..winter_days { minutes.append(inventor.day(date)) }
  minutes
}

// The minutes of a period that a clock shows between two hours, found without the page's rules.
pub fn by_the_clock(minutes: [Minute], period: Period, from: Int, to: Int) -> List<Minute> {
  var found = List<Minute>()
  for at in period.start..period.end {
    if (at / 60 + 24 - from) % 24 <= (to + 23 - from) % 24 { found.push(minutes[at]) }
  }

  found
}

// How high the path that a selector matches is at this minute.
pub fn drawn_height(tab: BrowserTab, selector: Str, minute: Int) -> Int {
  path = tab.attribute(css(selector), "d") else panic("a path has an outline")
  var height = 0
  for step in path.replace("Z", "").split('H') {
    (across, some(up)) = step.cut('V') else continue
    if number(across) <= minute { height = -number(up) }
  }

  height
}

pub fn lane_top(tab: BrowserTab, sensor: Sensor, layer: Layer, minute: Int) -> Int {
  drawn_height(tab, "#lane-{sensor.index()} .measured path.{layer.name}", minute)
}

// The tops of the four layers that are drawn as estimated in a lane, or in a row of an opened one.
pub fn estimated_tops(tab: BrowserTab, within: Str, minute: Int) -> List<Int> {
  Layer.all.map(layer => {
    path = "{within} .estimated path.{layer.name}"
    if tab.count(css(path)) == 0 { 0 } else { drawn_height(tab, path, minute) }
  })
}

// The tops of the haze, the buildup, the plumes and the whole reading, averaged the slow way.
pub fn expected_tops(minutes: [Minute], sensor: Sensor, period: Period) -> List<Int> {
  var tops = [0, 0, 0, 0], reported = 0
  for minute in minutes[period.start..period.end] {
    reading = minute.reading(sensor) else continue
    reported += 1
    tops[3] += reading
    :split(layers) = minute.peel(sensor) else continue
    tops[0] += layers.haze
    tops[1] += layers.haze + layers.buildup
    tops[2] += reading
  }

  tops.map(total => if reported == 0 { 0 } else { (2 * total + reported) / (2 * reported) })
}

pub fn number(text: Str) -> Int { text.to_int() else panic("that isn't a whole number") }

pub fn table_rows(tab: BrowserTab) -> List<Text> { tab.texts(css(".ranking tbody tr")) }

// The rows that the ranking should have, worked out without any of the page's sums.
pub fn expected_rows(minutes: [Minute], period: Period) -> List<Text> {
  rows_for(minutes[period.start..period.end])
}

pub fn rows_for(during: [Minute]) -> List<Text> {
  buildups = Neighborhood.all.map(area => during.filter_map(minute => minute.buildup(area)))
  adds = buildups.map(known => if 2 * known.size < during.size { -1.0 } else { mean(known) })
  plains = Neighborhood.all.map(area => {
    mean(during.flat_map(minute => minute.readings[Int(area)].filter_map(reading => reading)))
  })

  Neighborhood.all.sorted_by(area => place(adds, Int(area))).map(area => {
    row = Int(area)
    start = if adds[row] < 0.0 {
      "– {area.label} unknown"
    } else {
      "{place(adds, row)} {area.label} {adds[row].to_fixed(1)}"
    }

    "{start} {100 * buildups[row].size / during.size}% {place(plains, row)}"
  })
}

fn mean(values: [Smoke]) -> F64 { F64(values.sum(value => Int(value))) / F64(values.size) }

fn place(scores: [F64], row: Int) -> Int { 1 + scores.count(score => score > scores[row]) }

// Moves the pointer to the middle of the lanes' `column`th column, out of `count`.
pub fn point_at_column(tab: BrowserTab, lane: Int, column: Int, count: Int) {
  target = css("#lane-{lane}")
  tab.point_at(target, tab.bounding_box(target).width * (F64(column) + 0.5) / F64(count), 10.0)
}

// The number in an element's only inline style, such as the 40 of `width: 40%`.
pub fn style_number(tab: BrowserTab, selector: Str) -> F64 {
  (_, some(value)) =
    (tab.attribute(css(selector), "style") else "").cut(':') else panic("that element has no style")
  value.replace("%", "").replace(";", "").trim().to_float() else panic("that isn't a number")
}

pub fn cautions_on(tab: BrowserTab) -> List<Text> { tab.texts(css(".remark.unsplit")) }
