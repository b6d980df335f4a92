fn split(haze: Size, buildup: Size, plume: Size) -> Column {
  Column { state: :measured, haze, buildup, plume }
}

fn whole(unsplit: Size) -> Column { Column { state: :measured, unsplit } }

test "lanes are as tall as the shared smoke, or else as what's left" {
  lanes: List<List<Column>> = [[split(90, 120, 0)], [split(90, 0, 640)]]
  expect lane_ceiling(lanes, Layer.all) == 250
  expect lane_ceiling(lanes, [:buildup, :plume]) == 150
  expect lane_ceiling(lanes, [:plume]) == 700
  expect lane_ceiling(lanes, []) == 20
}

test "one freak column doesn't flatten the rest" {
  var lane = List.filled(400, split(90, 0, 0))
  lane[7].buildup = 900
  expect lane_ceiling([lane], Layer.all) == 100
}

test "nor do the plumes in readings that weren't split" {
  lane = [140, 900, 130, 700, 120].map(unsplit => whole(unsplit))
  expect lane_ceiling([lane], Layer.all) == 150
}

test "nor do estimates" {
  expect lane_ceiling([[split(90, 0, 0), Column { state: :estimated, unsplit: 900 }]], Layer.all)
    == 100
}

// These are small, so that a lane is often all of one kind.
type Height = Int where 0 <= it <= 900
type Kind = silent | split(haze: Height, buildup: Height, plume: Height) | unsplit(Height)
type Lane = List<Kind> where 1 <= it.size <= 6

test "only plumes can fill most of a lane, whatever is peeled off" (
  drawn: List<Lane>,
  peeled: List<Layer>,
) {
  lanes = drawn.map(lane => lane.map(kind => match kind {
    :silent => Column { state: :silent }
    :split(haze, buildup, plume) => split(haze, buildup, plume)
    :unsplit(unsplit) => whole(unsplit)
  }))

  shown = Layer.all.filter(layer => not peeled.has(layer))
  (ceiling, steady) = (lane_ceiling(lanes, shown), shown.filter(layer => layer != :plume))
  for lane in lanes {
    expect 2 * lane.count(column => column.height(steady) > ceiling) <= lane.size
  }
}
