import ./calendar { whole_winter }

expect Grid(whole_winter) == Grid { start: 0, width: 1440, count: 90 }
expect Grid(period_near(1020, 360)) == Grid { start: 1020, width: 1, count: 360 }

test "the columns cover the view, with less than one to spare at each end" (shown: Period) {
  grid = Grid(shown)
  end = grid.start + grid.count * grid.width
  expect grid.start <= shown.start < grid.start + grid.width
  expect end - grid.width < shown.end <= end
  expect grid.count <= 481 and grid.around(shown.end - 1).end == end
}
