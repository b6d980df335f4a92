import ./examples { even }

const sensor = Sensor { neighborhood: :denj, slot: 3 }

test "the stove puffs every twenty minutes, at its own sensor alone" {
  calm = even([100, 200, 100, 100, 100, 100])
  smoky = with_stove(List.filled(22, calm), sensor)
  expect smoky[1].readings[1] == [200, 200, 200, 2640, 200]
  expect smoky[10] == calm and smoky[19] == calm
  expect smoky[21] == smoky[1]
}

test "a silent sensor stays silent, and one that's off its scale is left alone" {
  minutes = [even([100, none, 100, 100, 100, 100]), even([100, 9000, 100, 100, 100, 100])]
  expect with_stove(minutes, sensor) == minutes
}
