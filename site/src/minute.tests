const clean: [Smoke?; 5] = [100, 100, 100, 100, 100]
const dark: [Smoke?; 5] = [none, none, none, none, none]

fn denj(slot: Int) -> Sensor { Sensor { neighborhood: :denj, slot } }

test "a reading is peeled into haze, buildup and plume" {
  minute = Minute([clean, [250, 700, 260, 240, 80], clean, clean, clean, clean])
  expect minute.buildup(:denj) == some(140) and minute.buildup(:zakh) == some(0)
  expect minute.peel(denj(1)) == :split(Layers { haze: 100, buildup: 140, plume: 460 })
  expect minute.peel(denj(2)) == :split(Layers { haze: 100, buildup: 160, plume: 0 })
  expect minute.peel(denj(4)) == :split(Layers { haze: 80, buildup: 0, plume: 0 })
}

test "a reading with one neighbor is left whole" {
  minute = Minute([clean, [250, 700, none, none, none], clean, clean, clean, clean])
  expect minute.peel(denj(1)) == :unsplit(700, :sensors) and minute.peel(denj(2)) == :silent
  expect minute.buildup(:denj) is none and minute.buildup(:zakh) == some(0)
}

test "nothing is split while half of the district is dark" {
  minute = Minute([clean, [250, 700, 260, 240, 80], clean, dark, dark, dark])
  expect minute.peel(denj(1)) == :unsplit(700, :neighborhoods) and minute.buildup(:denj) is none
}

test "among three plumes, the other two sensors aren't given plumes too" {
  minute = Minute([clean, [250, 700, 260, 400, 900], clean, clean, clean, clean])
  expect minute.buildup(:denj) == some(0)
  expect minute.peel(denj(2)) == :split(Layers { haze: 100, buildup: 160, plume: 0 })
  expect minute.peel(denj(3)) == :split(Layers { haze: 100, buildup: 150, plume: 150 })
}

test "a plume starts just past the level's reach, and takes all that's above the level" {
  close = Minute([clean, [200, 200, 200, 240, 241], clean, clean, clean, clean])
  expect close.peel(denj(3)) == :split(Layers { haze: 100, buildup: 140, plume: 0 })
  expect close.peel(denj(4)) == :split(Layers { haze: 100, buildup: 100, plume: 41 })
}

test "in a neighborhood that's below the haze, a plume stands on the haze" {
  minute = Minute([clean, [40, 40, 40, 125, 126], clean, clean, clean, clean])
  expect minute.buildup(:denj) == some(0)
  expect minute.peel(denj(3)) == :split(Layers { haze: 100, buildup: 25, plume: 0 })
  expect minute.peel(denj(4)) == :split(Layers { haze: 100, buildup: 0, plume: 26 })
}
