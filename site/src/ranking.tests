import ./examples { even, with_reading, with_row }

fn places(minutes: [Minute]) -> List<Int?> { rank(minutes).map(standing => standing.place) }

test "neighborhoods are ranked by what they add, and a tie shares its place" {
  minutes = [even([100, 100, 400, 150, 130, 200]), even([500, 500, 500, 650, 570, 500])]
  expect rank(minutes).map(standing => standing.buildup.total) == [0, 0, 300, 200, 100, 100]
  expect places(minutes) == [5, 5, 1, 2, 3, 3]
}

test "minutes that weren't split don't water an average down" {
  minutes = [even([100, 100, 200, 180, 100, 100]), even([100, 100, none, 180, 100, 100])]
  expect places(minutes) == [3, 3, 1, 2, 3, 3]
}

test "a neighborhood that's split for less than half of the period isn't ranked" {
  dark = even([100, 100, none, 180, 100, 100])
  expect places([even([100, 100, 900, 180, 100, 100]), dark, dark]) == [2, 2, none, 1, 2, 2]
}

test "an empty period ranks nobody" { expect places([]) == [none, none, none, none, none, none] }

test "a spike at the lowest sensor doesn't overtake a close rival" {
  calm = with_row(even([100, 100, 201, 200, 100, 100]), :zakh, [190, 195, 200, 205, 210])
  expect places([calm])[3] == some(2)
  expect places([with_reading(calm, :zakh, 0, 9999)])[3] == some(2)
}

// This is why such a ranking comes with a caution.
test "a neighborhood that's silent in its smokiest minutes is ranked by the rest" {
  quiet = even([100, 100, 120, 110, 100, 100])
  expect places([quiet, even([100, 100, 400, 200, 100, 100])])[2] == some(1)
  expect places([quiet, even([100, 100, none, 200, 100, 100])])[2] == some(2)
}
