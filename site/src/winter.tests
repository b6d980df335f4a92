import ./calendar { period_near }
import ./district { all_sensors }
import ./invent/inventor { Inventor }

test "any period's totals are those of its minutes" {
  // The pieces end in the middle of a quarter hour, and the last period runs past them both.
  minutes = Inventor(1).day(40)
  var winter = Winter()
  winter.append(minutes[..1207])
  winter.append(minutes[1207..1400])
  for sensor in all_sensors {
    for start in [0, 7, 1199, 1200, 1201, 1390] {
      for length in [1, 14, 15, 16, 30, 95] {
        slow = Totals(minutes[start..min(start + length, 1400)], sensor)
        expect winter.totals(sensor, period_near(start, length)) == slow
      }
    }
  }
}

test "a period that hasn't come yet has no readings" {
  expect not Winter().has(period_near(0, 1))
  expect Winter().totals(all_sensors[0], period_near(500, 60)).reported == 0
}

test "overwriting minutes brings the totals up to date" {
  (first, second) = (Inventor(1).day(40), Inventor(1).day(41))
  (start, end) = each((7, 52), (15, 30), (90, 100))
  var changed = Winter(), fresh = Winter()
  changed.append(first[..100])
  changed.overwrite(start, second[start..end])
  fresh.append(first[..start] + second[start..end] + first[end..100])
  expect changed == fresh
}
