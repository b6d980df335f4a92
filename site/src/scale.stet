// Chooses how much smoke a plot has room for.
import ./column { Column }
import ./layer { Layer }

// The smallest round number that's at least this high.
pub fn round_ceiling(height: Int) -> Int {
  step = if height <= 100 { 20 } else if height <= 500 { 50 } else { 100 }
  max(1, height.ceil_div(step)) * step
}

// The height that all the lanes share. Plumes would flatten everything else, so they're left to run
// off the top unless they're all that's shown. So is the tallest column in every 400, in case it's
// a moment when several plumes agreed by chance.
pub fn lane_ceiling(lanes: [List<Column>], shown: [Layer]) -> Int {
  shared = shown.filter(layer => layer is :haze | :buildup)
  fitted = if shared.is_empty() { shown } else { shared[..] }
  heights = lanes.flat_map(lane => measured_heights(lane, fitted)).sorted()
  tallest = heights[..heights.size - heights.size / 400].last() else 0

  // Readings that weren't split still have their plumes in them, so only half of a lane has to fit.
  steady = shown.filter(layer => layer != :plume)
  round_ceiling(max(tallest, lanes.map(lane => median_height(lane, steady)).max() else 0))
}

fn median_height(lane: [Column], layers: [Layer]) -> Int {
  measured_heights(lane, layers).sorted()[..lane.size.ceil_div(2)].last() else 0
}

// Estimates have no part in the scale.
fn measured_heights(lane: [Column], layers: [Layer]) -> List<Int> {
  lane.map(column => column.height_in(:measured, layers))
}
