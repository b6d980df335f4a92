expect shared_level([100, 104, 108, 96, 110]) == some(104)

test "a spike that would lift the median doesn't lift the level" {
  expect shared_level([90, 100, 104, 108, 110]) == some(104)
  expect shared_level([900, 100, 104, 108, 110]) == some(104)
}

test "two stoves that happen to match are outvoted by three neighbors" {
  expect shared_level([500, 505, 100, 104, 108]) == some(100)
}

test "two against two is no agreement" {
  expect shared_level([500, 505, none, 104, 108]) == some(0)
}

test "a rise that most of the sensors see is the neighborhood's" {
  expect shared_level([500, 505, 510, 104, 108]) == some(500)
  expect shared_level([500, 505, none, none, 108]) == some(500)
}

test "readings agree up to 10 plus 15 percent apart, and no further" {
  expect shared_level([200, 240, 0]) == some(200)
  expect shared_level([200, 241, 0]) == some(0)
}

test "it takes three sensors" {
  expect shared_level([100, 100, 100, none, none]) == some(100)
  expect shared_level([100, 100, none, none, none]) is none
  expect shared_level([]) is none
}
