// Turns a stretch of the winter into the columns and outlines that the lanes draw.
import ./bridges { estimated_totals }
import ./calendar { Period, day, hour, period_near, winter_length }
import ./district { Sensor }
import ./sums { sums_of }
import ./totals { Parts, Totals, is_mean_of }
import ./winter { Winter }

const most_columns = 480

// From a quarter hour up, these are whole quarters, whose totals the winter has ready.
const column_widths = [1, 2, 5, 15, 30, hour, 2 * hour, 3 * hour, day]

// Columns are fixed to the clock and not to the screen, so they don't shimmer as the view moves.
// The first and the last may stick out of it.
pub data Columns { start: Int, width: Int, count: Int }
  where 1 <= width <= day
    and 0 <= count <= winter_length
    and 0 <= start <= winter_length - count * width
    and start % width == 0

pub fn Columns.new(shown: Period) -> Columns {
  claim result.start <= shown.start and shown.end <= result.start + result.count * result.width

  width = column_widths.first_where(minutes => minutes * most_columns >= shown.length())
    else panic("the widest columns cover the winter")
  first = shown.start / width
  Columns { start: first * width, width, count: shown.end.ceil_div(width) - first }
}

// The minutes of the column that has this one in it.
pub fn Columns.around(self, minute: Int) -> Period { period_near(minute - minute % @width, @width) }

// A period with its start moved. If that would leave nothing, it keeps what's in its last column.
pub fn Columns.move_start(self, period: Period, to: Int) -> Period {
  require to >= 0
  claim result.end == period.end
  claim if to < period.end { result.start == to } else { result.start >= period.start }

  start = if to < period.end { to } else { max(period.start, @around(period.end - 1).start) }
  Period { start, end: period.end }
}

// The same for its end.
pub fn Columns.move_end(self, period: Period, to: Int) -> Period {
  require to <= winter_length
  claim result.start == period.start
  claim if to > period.start { result.end == to } else { result.end <= period.end }

  end = if to > period.start { to } else { min(period.end, @around(period.start).end) }
  Period { start: period.start, end }
}

// A sensor's average in each column, which is all zeros where it was silent.
pub fn Columns.means(self, winter: Winter, sensor: Sensor) -> List<Parts> {
  claim result.size == @count
  claim every column, mean in result {
    (from, known) = (@start + column * @width, winter.minutes.size)
    sums = sums_of(winter.minutes[min(from, known)..min(from + @width, known)], sensor)
    if sums.reported == 0 { mean == Parts {} } else { is_mean_of(mean, sums) }
  }

  List.filled_by(@count, column => {
    winter.totals(sensor, @around(@start + column * @width)).mean_parts() else Parts {}
  })
}

// The average of its estimates in each column, or none where that isn't in a bridged gap.
pub fn Columns.estimates(self, winter: Winter, sensor: Sensor) -> List<Parts?> {
  claim result.size == @count
  claim every column, mean in result {
    period = period_near(@start + column * @width, @width)
    match estimated_totals(winter.minutes, sensor, period) {
      some(totals) => mean is some(parts) and is_mean_of(parts, totals.sums())
      none => mean is none
    }
  }

  List.filled_by(@count, column => {
    estimated_totals(winter.minutes, sensor, @around(@start + column * @width))?.mean_parts()
  })
}

// An SVG path round a row of columns. Across it's in minutes, and upward in µg/m³.
pub fn Columns.outline(self, heights: [Int]) -> Text {
  var path = "M{@start} 0", top = 0
  for column, height in heights {
    if height == top { continue }
    path.add("H{@start + column * @width}V{-height}")
    top = height
  }

  path + "H{@start + heights.size * @width}V0Z"
}

// An SVG path along each column that has estimates, however low they are.
pub fn Columns.underline(self, estimates: [Parts?]) -> Text {
  var path = ""
  for column, parts in estimates {
    if parts is not none { path.add("M{@start + column * @width} 0h{@width}") }
  }

  path
}

// In the order that they're stacked, from the bottom.
pub table Layer | label: Str             | meaning: Str {
  haze          | "Citywide haze"        | "shared by all"
  buildup       | "Neighborhood buildup" | "shared with neighbors"
  plume         | "Stove plumes"         | "seen by one sensor"
  unsplit       | "Not split"            | "too few were reporting"
}

pub fn Layer.of(self, parts: Parts) -> Int {
  match self {
    :haze => parts.haze
    :buildup => parts.buildup
    :plume => parts.plume
    :unsplit => parts.unsplit
  }
}

// If no reading was split, the three layers are unknown, and not 0.
pub fn Layer.mean(self, totals: Totals) -> Int? {
  if self != :unsplit and totals.declined == totals.reported { return none }
  totals.mean_parts().map(parts => @of(parts))
}

pub fn stack_height(parts: Parts, layers: [Layer]) -> Int { layers.sum(layer => layer.of(parts)) }

// The smallest round number that's at least this high.
pub fn round_ceiling(height: Int) -> Int {
  step = if height <= 100 { 20 } else if height <= 500 { 50 } else { 100 }
  max(1, height.ceil_div(step)) * step
}

// The height that all the lanes share. Plumes would flatten everything else, so they're left to run
// off the top unless they're all that's shown. So is the tallest column in every 400, in case it's
// a moment when several plumes agreed by chance.
pub fn lane_ceiling(lanes: [List<Parts>], shown: [Layer]) -> Int {
  shared = shown.filter(layer => layer is :haze | :buildup)
  measured = if shared.is_empty() { shown } else { shared[..] }
  heights = lanes.flat_map(lane => lane.map(parts => stack_height(parts, measured))).sorted()
  tallest = heights[..heights.size - heights.size / 400].last() else 0

  // Readings that weren't split still have their plumes in them, so only half of a lane has to fit.
  steady = shown.filter(layer => layer != :plume)
  round_ceiling(max(tallest, lanes.map(lane => median_height(lane, steady)).max() else 0))
}

fn median_height(lane: [Parts], layers: [Layer]) -> Int {
  lane.map(parts => stack_height(parts, layers)).sorted()[..lane.size.ceil_div(2)].last() else 0
}
