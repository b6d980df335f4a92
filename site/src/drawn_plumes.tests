import ./agreement { Smoke }
import ./examples { even, with_reading, with_row }
import ./minute { Layers }
import ./ranking { rank }

const first_sensor = Sensor { neighborhood: :zakh, slot: 0 }

// Khonkhor is the rival that Zakh has to pass.
const close_race = even([100, 100, 201, 100, 100, 100])

fn zakh_place(minutes: [Minute]) -> Int? { rank(minutes)[Int(Neighborhood.zakh)].place }

test "a plume that's too close to a neighbor to be alone doesn't raise the rank" {
  drawn = with_row(close_race, :zakh, [250, 195, 200, 205, 210])
  expect drawn.peel(first_sensor) == :split(Layers { haze: 100, buildup: 100, plume: 50 })
  expect zakh_place([drawn]) == some(2)
}

test "nor do two plumes that agree with each other" {
  drawn = with_row(close_race, :zakh, [700, 710, 200, 205, 210])
  expect drawn.peel(first_sensor) == :split(Layers { haze: 100, buildup: 100, plume: 500 })
  expect zakh_place([drawn]) == some(2)
}

// The rest are the cases at which README.md says that the proofs stop.
test "the edge of a plume, which agrees with the neighbors, is buildup and can raise the rank" {
  calm = with_row(close_race, :zakh, [190, 195, 200, 205, 210])
  period = [190, 240, 400, 900, 400, 240, 190].map(smoke => with_reading(calm, :zakh, 0, smoke))
  expect period.map(minute => zakh_place([minute])) == [2, 1, 2, 2, 2, 1, 2]
  expect period[1].peel(first_sensor) == :split(Layers { haze: 100, buildup: 140, plume: 0 })
  expect zakh_place(period) == some(1)
}

test "a sensor with a plume still counts as reporting, so its minute counts too" {
  calm = with_row(close_race, :zakh, [200, 200, 200, 200, 200])
  expect zakh_place([calm, with_row(close_race, :zakh, [none, 300, 300, none, none])]) == some(2)
  expect zakh_place([calm, with_row(close_race, :zakh, [900, 300, 300, none, none])]) == some(1)
}

test "a plume can lower the haze, and so raise the other neighborhoods' figures" {
  calm = with_row(even([50, 100, 200, 200, 200, 200]), :denj, [90, 95, 100, 105, 110])
  expect calm.buildup(:zakh) == some(100)
  expect with_reading(calm, :denj, 4, 900).buildup(:zakh) == some(105)
}

test "if plumes leave two neighborhoods agreeing on nothing, the haze is taken for buildup" {
  scattered: [Smoke?; 5] = [200, 200, 400, 600, 800]
  one = with_row(even([200; 6]), :salkhit, scattered)
  expect one.haze == some(200) and one.buildup(:zakh) == some(0)
  two = with_row(one, :denj, scattered)
  expect two.haze == some(0) and two.buildup(:zakh) == some(200)
}
