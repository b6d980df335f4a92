// The proof that a spike seen by one sensor alone never raises its neighborhood's rank.
import ./agreement { is_lone_spike, lone_spike_never_raises_level }
import ./district { Neighborhood, neighborhood_count, sensors_per_neighborhood }
import ./haze { haze_follows_a_fall }
import ./minute { Minute }
import ./ranking { Average, average_buildup, average_buildups, is_ahead, rank }

// Whether two minutes have the same readings, but for a lone spike that one may have in `spiked`.
pub spec fn may_have_spike(before: Minute, after: Minute, spiked: Neighborhood) -> Bool {
  own = Int(spiked)
  every row in 0..neighborhood_count {
    after.readings[row] == before.readings[row]
      or (row == own and any slot in 0..sensors_per_neighborhood {
        is_lone_spike(before.readings[own], after.readings[own], slot)
      })
  }
}

// Take any period, and add lone spikes of any height to any of one neighborhood's minutes. It's
// ranked only if it was before, and it's no nearer to first place.
pub proof fn lone_spikes_never_raise_rank(before: [Minute], after: [Minute], spiked: Neighborhood) {
  require before.size == after.size
  require every at in 0..before.size { may_have_spike(before[at], after[at], spiked) }
  claim (rank(after)[Int(spiked)].place is none) == (rank(before)[Int(spiked)].place is none)
  claim (rank(after)[Int(spiked)].place else 0) >= (rank(before)[Int(spiked)].place else 0)

  prove every other: Neighborhood { is_no_worse(before, after, spiked, other) } by {
    over_a_period(before, after, spiked, other)
  }

  (was, now) = (average_buildups(before), average_buildups(after))
  rivals_stay_ahead(was, now, was[Int(spiked)], now[Int(spiked)], before.size)
}

proof fn rivals_stay_ahead(
  was: [Average],
  now: [Average],
  own_was: Average,
  own_now: Average,
  length: Int,
) {
  require was.size == now.size
  require every row in 0..was.size {
    if is_ahead(was[row], own_was, length) { is_ahead(now[row], own_now, length) }
  }

  claim was.count(rival => is_ahead(rival, own_was, length))
    <= now.count(rival => is_ahead(rival, own_now, length))

  if was.size > 0 {
    last = was.size - 1
    rivals_stay_ahead(was[..last], now[..last], own_was, own_now, length)
  }
}

// No minute is gained or lost, the spiked neighborhood's total is no higher, and no other's is
// lower.
spec fn is_no_worse(
  before: [Minute],
  after: [Minute],
  spiked: Neighborhood,
  other: Neighborhood,
) -> Bool {
  (was, now) = (average_buildup(before, other), average_buildup(after, other))
  now.count == was.count
    and if other == spiked { now.total <= was.total } else { now.total >= was.total }
}

proof fn over_a_period(
  before: [Minute],
  after: [Minute],
  spiked: Neighborhood,
  other: Neighborhood,
) {
  require before.size == after.size
  require every at in 0..before.size { may_have_spike(before[at], after[at], spiked) }
  claim is_no_worse(before, after, spiked, other)

  if before.size > 0 {
    last = before.size - 1
    over_a_period(before[..last], after[..last], spiked, other)
    in_one_minute(before[last], after[last], spiked, other)
  }
}

proof fn in_one_minute(before: Minute, after: Minute, spiked: Neighborhood, other: Neighborhood) {
  require may_have_spike(before, after, spiked)
  claim (after.buildup(other) is none) == (before.buildup(other) is none)
  claim if other == spiked {
    (after.buildup(other) else 0) <= (before.buildup(other) else 0)
  }

  claim if other != spiked {
    (after.buildup(other) else 0) >= (before.buildup(other) else 0)
  }

  own = Int(spiked)
  prove every slot in 0..sensors_per_neighborhood {
    if is_lone_spike(before.readings[own], after.readings[own], slot) {
      (after.levels[own] is none) == (before.levels[own] is none)
        and (after.levels[own] else 0) <= (before.levels[own] else 0)
    }
  } by {
    if is_lone_spike(before.readings[own], after.readings[own], slot) {
      lone_spike_never_raises_level(before.readings[own], after.readings[own], slot)
    }
  }

  haze_follows_a_fall(before.levels, after.levels, own)
}
