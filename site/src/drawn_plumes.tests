import ./agreement { Smoke }
import ./examples { even }
import ./minute { Layers }
import ./ranking { rank }

const first_sensor = Sensor { neighborhood: :zakh, slot: 0 }

// Zakh reads this, Khonkhor reads 201, and the rest read 100.
fn with_zakh(row: [Smoke?; 5]) -> Minute {
  var readings = even([100, 100, 201, 100, 100, 100]).readings
  readings[Int(Neighborhood.zakh)] = row
  Minute(readings)
}

fn zakh_place(minutes: [Minute]) -> Int? { rank(minutes)[Int(Neighborhood.zakh)].place }

test "a plume that's too close to a neighbor to be alone doesn't raise the rank" {
  drawn = with_zakh([250, 195, 200, 205, 210])
  expect drawn.peel(first_sensor) == :split(Layers { haze: 100, buildup: 100, plume: 50 })
  expect zakh_place([drawn]) == some(2)
}

test "nor do two plumes that agree with each other" {
  drawn = with_zakh([700, 710, 200, 205, 210])
  expect drawn.peel(first_sensor) == :split(Layers { haze: 100, buildup: 100, plume: 500 })
  expect zakh_place([drawn]) == some(2)
}
