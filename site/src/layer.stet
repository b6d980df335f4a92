// The layers that a plot stacks, and their names.
import ./totals { Parts, Totals }

// In the order that they're stacked, from the bottom.
pub table Layer | label: Str             | meaning: Str {
  haze          | "Citywide haze"        | "shared by all"
  buildup       | "Neighborhood buildup" | "shared with neighbors"
  plume         | "Stove plumes"         | "seen by one sensor"
  unsplit       | "Not split"            | "too few were reporting"
}

pub fn Layer.of(self, parts: Parts) -> Int {
  match self {
    :haze => parts.haze
    :buildup => parts.buildup
    :plume => parts.plume
    :unsplit => parts.unsplit
  }
}

// If no reading was split, the three layers are unknown, and not 0.
pub fn Layer.mean(self, totals: Totals) -> Int? {
  if self != :unsplit and not totals.is_any_split() { return none }
  totals.mean_parts().map(parts => @of(parts))
}
