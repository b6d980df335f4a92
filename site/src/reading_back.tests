// Helpers for page tests, which open the page and read back what it has drawn.
import test_tabs { BrowserTab, css, open_tab, wait }
import ./district { Sensor }
import ./layer { Layer }

// Opens the page, and waits until it has invented its winter.
pub fn open_page(address: Str = "/") -> BrowserTab {
  tab = open_tab(address)
  wait(1s)

  // Every frame of a glide redraws the lanes, and a test has no need for sixty a second.
  tab.set_frame_rate(5)
  tab
}

// Presses a button, and waits for the lanes to come to rest.
pub fn go(tab: BrowserTab, button: Str) {
  tab.click(button)
  wait(1s)
}

pub fn text_of(tab: BrowserTab, selector: Str) -> Text { tab.texts(css(selector)).join(" | ") }

// How high the path that a selector matches is at this minute.
pub fn drawn_height(tab: BrowserTab, selector: Str, minute: Int) -> Int {
  path = tab.attribute(css(selector), "d") else panic("a path has an outline")
  var height = 0
  for step in path.replace("Z", "").split('H') {
    (across, some(up)) = step.cut('V') else continue
    if number(across) <= minute { height = -number(up) }
  }

  height
}

pub fn lane_top(tab: BrowserTab, sensor: Sensor, layer: Layer, minute: Int) -> Int {
  drawn_height(tab, "#lane-{sensor.index()} .measured path.{layer.name}", minute)
}

// The tops of the four layers that are drawn as estimated in a lane, or in a row of an opened one.
pub fn estimated_tops(tab: BrowserTab, within: Str, minute: Int) -> List<Int> {
  Layer.all.map(layer => {
    path = "{within} .estimated path.{layer.name}"
    if tab.count(css(path)) == 0 { 0 } else { drawn_height(tab, path, minute) }
  })
}

pub fn number(text: Str) -> Int { text.to_int() else panic("that isn't a whole number") }

pub fn table_rows(tab: BrowserTab) -> List<Text> { tab.texts(css(".ranking tbody tr")) }

pub data ViewBox { x: Int, y: Int, width: Int, height: Int }

// A plot's is in minutes across, and as high as its ceiling.
pub fn view_box(tab: BrowserTab, selector: Str) -> ViewBox {
  numbers = (tab.attribute(css(selector), "viewBox") else "").words().list().map(number)
  [x, y, width, height] = numbers else panic("a viewBox has four numbers")
  ViewBox { x, y, width, height }
}

// Moves the pointer to the middle of the lanes' `column`th column, out of `count`.
pub fn point_at_column(tab: BrowserTab, lane: Int, column: Int, count: Int) {
  target = css("#lane-{lane}")
  tab.point_at(target, tab.bounding_box(target).width * (F64(column) + 0.5) / F64(count), 10.0)
}

// The number in an element's only inline style, such as the 40 of `width: 40%`.
pub fn style_number(tab: BrowserTab, selector: Str) -> F64 {
  (_, some(value)) =
    (tab.attribute(css(selector), "style") else "").cut(':') else panic("that element has no style")
  value.replace("%", "").replace(";", "").trim().to_float() else panic("that isn't a number")
}

pub fn cautions_on(tab: BrowserTab) -> List<Text> { tab.texts(css(".remark.unsplit")) }
