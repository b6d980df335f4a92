// The SVG paths that a plot draws.
import ./column { Column }
import ./grid { Grid }

// An SVG path round a row of columns. Across it's in minutes, and upward in µg/m³.
pub fn outline(grid: Grid, heights: [Int]) -> Text {
  var path = "M{grid.start} 0", top = 0
  for at, height in heights {
    if height == top { continue }
    path.add("H{grid.start + at * grid.width}V{-height}")
    top = height
  }

  path + "H{grid.start + heights.size * grid.width}V0Z"
}

// An SVG path along each column that has estimates, however low they are.
pub fn underline(grid: Grid, columns: [Column]) -> Text {
  var path = ""
  for at, column in columns {
    if column.is_estimated() { path.add("M{grid.start + at * grid.width} 0h{grid.width}") }
  }

  path
}
