// The proof that a spike seen by one sensor alone never raises its neighborhood's rank.
import ./agreement { is_lone_spike, lone_spike_never_raises_level }
import ./district { Neighborhood, neighborhood_count, sensors_per_neighborhood }
import ./hours { Hours }
import ./lower_levels {
  is_level_no_higher, is_rank_no_higher, lower_levels_never_raise_rank, wins_no_money,
}
import ./minute { Minute }
import ./ranking { rank }

// Whether two minutes have the same readings, but for a lone spike that one may have in `spiked`.
pub spec fn may_have_spike(before: Minute, after: Minute, spiked: Neighborhood) -> Bool {
  own = Int(spiked)
  every row in 0..neighborhood_count {
    after.readings[row] == before.readings[row]
      or (row == own and any slot in 0..sensors_per_neighborhood {
        is_lone_spike(before.readings[own], after.readings[own], slot)
      })
  }
}

// Take any period, and add lone spikes of any height to any of one neighborhood's minutes. It's
// ranked only if it was before, and it's no nearer to first place.
pub proof fn lone_spikes_never_raise_rank(before: [Minute], after: [Minute], spiked: Neighborhood) {
  require before.size == after.size
  require every at in 0..before.size { may_have_spike(before[at], after[at], spiked) }
  claim (rank(after)[Int(spiked)].place is none) == (rank(before)[Int(spiked)].place is none)
  claim (rank(after)[Int(spiked)].place else 0) >= (rank(before)[Int(spiked)].place else 0)
  claim is_rank_no_higher(before, after, spiked)
  claim wins_no_money(before, after, spiked)

  prove every at in 0..before.size { is_level_no_higher(before[at], after[at], spiked) } by {
    in_one_minute(before[at], after[at], spiked)
  }

  lower_levels_never_raise_rank(before, after, spiked)
}

// Leaving out the other hours leaves lone spikes as lone spikes, so that holds for any hours.
pub proof fn counted_spikes_are_lone(
  before: [Minute],
  after: [Minute],
  spiked: Neighborhood,
  hours: Hours,
  start: Int,
) {
  require may_have_spikes(before, after, spiked)
  claim may_have_spikes(hours.counted(before, start), hours.counted(after, start), spiked)

  if before.size > 0 {
    last = before.size - 1
    counted_spikes_are_lone(before[..last], after[..last], spiked, hours, start)
  }
}

pub spec fn may_have_spikes(before: [Minute], after: [Minute], spiked: Neighborhood) -> Bool {
  before.size == after.size
    and every at in 0..before.size { may_have_spike(before[at], after[at], spiked) }
}

proof fn in_one_minute(before: Minute, after: Minute, spiked: Neighborhood) {
  require may_have_spike(before, after, spiked)
  claim is_level_no_higher(before, after, spiked)

  own = Int(spiked)
  prove every slot in 0..sensors_per_neighborhood {
    if is_lone_spike(before.readings[own], after.readings[own], slot) {
      (after.levels[own] is none) == (before.levels[own] is none)
        and (after.levels[own] else 0) <= (before.levels[own] else 0)
    }
  } by {
    if is_lone_spike(before.readings[own], after.readings[own], slot) {
      lone_spike_never_raises_level(before.readings[own], after.readings[own], slot)
    }
  }
}
