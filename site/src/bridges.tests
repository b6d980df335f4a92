import ./calendar { period_near }
import ./examples { even, with_reading, with_row }
import ./totals { Parts }

const sensor = Sensor { neighborhood: :denj, slot: 0 }

// Minutes in which the sensor reads these, and all the others read 100.
fn reading(values: [Smoke?]) -> List<Minute> {
  values.map(value => with_reading(even([100; 6]), :denj, 0, value))
}

fn estimates(values: [Smoke?]) -> List<Smoke?> {
  minutes = reading(values)
  List.filled_by(values.size, at => {
    bridge_over(minutes, sensor, period_near(at, 1)).map(bridge => bridge.estimate(at))
  })
}

test "a half goes up, whether the line rises or falls" {
  expect estimates([10, none, 11, none, 10]) == [none, 11, none, 11, none]
  expect estimates([9999, none, none, none, 0]) == [none, 7499, 5000, 2500, none]
}

test "a gap with no reading at one end stays empty" {
  expect estimates([none, none, 7, none, 9, none]) == [none, none, none, 8, none, none]
}

test "120 silent minutes are bridged, and none of 121 is" {
  (length, bridged) = each((120, 120), (121, 0))
  var values = List<Smoke?>.filled(length + 2, none)
  (values[0], values[length + 1]) = (50, 300)
  expect estimates(values).count(estimate => estimate is not none) == bridged
}

test "a period with a reading in it has no bridge" {
  minutes = reading([5, none, none, 5, none, none, 5])
  for start in 0..7 {
    for end in start + 1..=8 {
      is_silent = (start >= 1 and end <= 3) or (start >= 4 and end <= 6)
      expect (bridge_over(minutes, sensor, Period { start, end }) is not none) == is_silent
    }
  }
}

// The middle minute's estimate, on a level line, where its neighborhood reads this.
fn peeled_among(row: [Smoke?; 5], height: Smoke) -> Parts? {
  var minutes = reading([height, none, height])
  minutes[1] = with_row(minutes[1], :denj, row)
  estimated_totals(minutes, sensor, period_near(1, 1))?.parts
}

test "an estimate is peeled against the real readings of its minute" {
  row: [Smoke?; 5] = [none, 200, 200, 200, 200]
  expect peeled_among(row, 80) == some(Parts { haze: 80 })
  expect peeled_among(row, 240) == some(Parts { haze: 100, buildup: 140 })
  expect peeled_among(row, 241) == some(Parts { haze: 100, buildup: 100, plume: 41 })
}

test "an estimate is never the third sensor, and backs no level" {
  expect peeled_among([none, 200, 200, none, none], 200) == some(Parts { unsplit: 200 })

  // A real 400 would have made that the level.
  expect peeled_among([none, 200, 200, 400, 400], 400)
    == some(Parts { haze: 100, buildup: 100, plume: 200 })
}

test "a period's average is that of its whole-number estimates, and not of the line" {
  // The line is at 10.25 and 10.5.
  totals = estimated_totals(reading([10, none, none, none, 11]), sensor, period_near(1, 2))
  expect totals?.reported == some(2) and totals?.mean_reading() == some(11)
}

// Silences are often near the limit, and may come first or last.
type Brief = Int where 1 <= it <= 4
type Long = Int where 118 <= it <= 123
type Stretch = reads(Smoke) | brief(Brief) | long(Long)
type Stretches = List<Stretch> where it.size <= 7

test "the estimates are those of a line drawn between each reading and the next" (
  stretches: Stretches,
) {
  var values = List<Smoke?>()
  for stretch in stretches {
    match stretch {
      :reads(smoke) => values.push(smoke)
      :brief(length) => values.grow_by(length, none)
      :long(length) => values.grow_by(length, none)
    }
  }

  var expected = List<Smoke?>.filled(values.size, none), last: (Int, Int)? = none
  for to, value in values {
    after = value else continue
    if last is some((from, before)) and to - from <= 121 {
      for at in from + 1..to {
        height = F64(before) + F64((after - before) * (at - from)) / F64(to - from)
        expected[at] = (height + 0.5).floor().to_int_clamped(0, 9999)
      }
    }

    last = (to, after)
  }

  expect estimates(values) == expected
}
