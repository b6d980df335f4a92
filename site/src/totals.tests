import ./examples { even, with_row }

const sensor = Sensor { neighborhood: :denj, slot: 0 }
const calm = even([100; 6])

test "silent minutes are left out of an average, and unsplit ones are kept apart" {
  totals = Totals(
    [
      with_row(calm, :denj, [700, 250, 250, 250, 250]),
      with_row(calm, :denj, [none, 250, 250, 250, 250]),
      with_row(calm, :denj, [300, 250, none, none, none]),
    ],
    sensor,
  )

  expect (totals.reported, totals.declined, totals.mean_reading()) == (2, 1, some(500))
  expect totals.mean_parts() == some(Parts { haze: 50, buildup: 75, plume: 225, unsplit: 150 })
}

test "two halves aren't both rounded up" {
  totals = Totals(
    [
      with_row(calm, :denj, [402, 201, 201, 201, 201]),
      with_row(calm, :denj, [100, 100, 100, 100, 100]),
    ],
    sensor,
  )
  expect totals.parts == Parts { haze: 200, buildup: 101, plume: 201 }
  expect totals.mean_parts() == some(Parts { haze: 100, buildup: 51, plume: 100 })
}

expect Totals([], sensor).mean_parts() is none
