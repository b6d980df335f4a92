// The SVG paths that a plot draws.
import ./grid { Grid }
import ./totals { Parts }

// An SVG path round a row of columns. Across it's in minutes, and upward in µg/m³.
pub fn outline(grid: Grid, heights: [Int]) -> Text {
  var path = "M{grid.start} 0", top = 0
  for column, height in heights {
    if height == top { continue }
    path.add("H{grid.start + column * grid.width}V{-height}")
    top = height
  }

  path + "H{grid.start + heights.size * grid.width}V0Z"
}

// An SVG path along each column that has estimates, however low they are.
pub fn underline(grid: Grid, estimates: [Parts?]) -> Text {
  var path = ""
  for column, parts in estimates {
    if parts is not none {
      path.add("M{grid.start + column * grid.width} 0h{grid.width}")
    }
  }

  path
}
