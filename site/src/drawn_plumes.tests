import ./agreement { Smoke }
import ./examples { even }
import ./minute { Layers }
import ./ranking { rank }

const first_sensor = Sensor { neighborhood: :zakh, slot: 0 }

// Zakh reads this, Khonkhor reads 201, and the rest read 100.
fn with_zakh(row: [Smoke?; 5]) -> Minute {
  var readings = even([100, 100, 201, 100, 100, 100]).readings
  readings[Int(Neighborhood.zakh)] = row
  Minute(readings)
}

fn zakh_place(minutes: [Minute]) -> Int? { rank(minutes)[Int(Neighborhood.zakh)].place }

test "a plume that's too close to a neighbor to be alone doesn't raise the rank" {
  drawn = with_zakh([250, 195, 200, 205, 210])
  expect drawn.peel(first_sensor) == :split(Layers { haze: 100, buildup: 100, plume: 50 })
  expect zakh_place([drawn]) == some(2)
}

test "nor do two plumes that agree with each other" {
  drawn = with_zakh([700, 710, 200, 205, 210])
  expect drawn.peel(first_sensor) == :split(Layers { haze: 100, buildup: 100, plume: 500 })
  expect zakh_place([drawn]) == some(2)
}

// The rest are the cases at which README.md says that the proofs stop.
test "the edge of a plume, which agrees with the neighbors, is buildup and can raise the rank" {
  period = [190, 240, 400, 900, 400, 240, 190].map(smoke => with_zakh([smoke, 195, 200, 205, 210]))
  expect period.map(minute => zakh_place([minute])) == [2, 1, 2, 2, 2, 1, 2]
  expect period[1].peel(first_sensor) == :split(Layers { haze: 100, buildup: 140, plume: 0 })
  expect zakh_place(period) == some(1)
}

test "a sensor with a plume still counts as reporting, so its minute counts too" {
  calm = with_zakh([200, 200, 200, 200, 200])
  expect zakh_place([calm, with_zakh([none, 300, 300, none, none])]) == some(2)
  expect zakh_place([calm, with_zakh([900, 300, 300, none, none])]) == some(1)
}

test "a plume can lower the haze, and so raise the other neighborhoods' figures" {
  var readings = even([50, 100, 200, 200, 200, 200]).readings
  readings[1] = [90, 95, 100, 105, 110]
  expect Minute(readings).buildup(:zakh) == some(100)
  readings[1][4] = 900
  expect Minute(readings).buildup(:zakh) == some(105)
}

test "if plumes leave two neighborhoods agreeing on nothing, the haze is taken for buildup" {
  var readings = even([200, 200, 200, 200, 200, 200]).readings
  readings[0] = [200, 200, 400, 600, 800]
  expect Minute(readings).haze == some(200) and Minute(readings).buildup(:zakh) == some(0)
  readings[1] = readings[0]
  expect Minute(readings).haze == some(0) and Minute(readings).buildup(:zakh) == some(200)
}
