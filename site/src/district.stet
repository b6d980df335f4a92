// The district is invented. Its neighborhoods are named for everyday Mongolian words, from west to
// east, so that no real place is blamed for smoke that it didn't make.

pub const neighborhood_count = 6
pub const sensors_per_neighborhood = 5
pub const sensor_count = neighborhood_count * sensors_per_neighborhood

pub table Neighborhood | label: Str | meaning: Str {
  salkhit              | "Salkhit"  | "the windy ridge"
  denj                 | "Denj"     | "the terrace"
  khonkhor             | "Khonkhor" | "the hollow"
  zakh                 | "Zakh"     | "the market"
  guur                 | "Guur"     | "the bridge"
  bulag                | "Bulag"    | "the spring"
}

// A sensor's place among those of its neighborhood.
pub type Slot = Int where 0 <= it < sensors_per_neighborhood

pub data Sensor { neighborhood: Neighborhood, slot: Slot }

pub fn Sensor.label(self) -> Text { "{@neighborhood.label} {@slot + 1}" }

// A sensor's position in `all_sensors`.
pub fn Sensor.index(self) -> Int {
  claim 0 <= result < sensor_count and sensor_at(result) == self

  Int(@neighborhood) * sensors_per_neighborhood + @slot
}

pub fn sensor_at(index: Int) -> Sensor {
  require 0 <= index < sensor_count

  Sensor {
    neighborhood: Neighborhood.all[index / sensors_per_neighborhood],
    slot: index % sensors_per_neighborhood,
  }
}

pub fn Neighborhood.sensors(self) -> List<Sensor> {
  claim result.size == sensors_per_neighborhood
  claim every slot, sensor in result { sensor.neighborhood == self and sensor.slot == slot }

  List.filled_by(sensors_per_neighborhood, slot => Sensor { neighborhood: self, slot })
}

pub const all_sensors: List<Sensor> = List.filled_by(sensor_count, index => sensor_at(index))
