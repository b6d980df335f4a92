expect city_haze([300, 120, 100, 250, 180, 400]) == some(120)
expect city_haze([100, 100, 300, 300]) == some(100)

test "one neighborhood that agrees on nothing doesn't wipe out the haze" {
  expect city_haze([0, 120, 100, 250, 180, 400]) == some(100)
}

test "it takes four neighborhoods" {
  expect city_haze([300, none, 100, 250, none, 400]) == some(250)
  expect city_haze([300, none, 100, none, none, 400]) is none
}
