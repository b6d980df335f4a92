test "an outline steps from each column's height to the next" {
  grid = Grid { start: 30, width: 5, count: 4 }
  expect outline(grid, [7, 7, 0, 12]) == "M30 0H30V-7H40V0H45V-12H50V0Z"
}

test "an underline has just the estimated columns, even one with no smoke" {
  grid = Grid { start: 30, width: 5, count: 4 }
  columns = [
    Column { state: :silent },
    Column { state: :estimated, haze: 7 },
    Column { state: :measured, haze: 7 },
    Column { state: :estimated },
  ]
  expect underline(grid, columns) == "M35 0h5M45 0h5"
}
