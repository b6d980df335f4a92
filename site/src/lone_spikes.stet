// The proofs that a spike seen by one sensor alone never raises its neighborhood's rank, wins it
// money or adds to its paid days.
import ./advice { is_paid }
import ./agreement { is_lone_spike, lone_spike_never_raises_level }
import ./calendar { Period }
import ./days { Day, is_paid_on, is_ranked_on }
import ./district { Neighborhood, neighborhood_count, sensors_per_neighborhood }
import ./hours { Hours }
import ./lower_levels {
  is_level_no_higher, is_rank_no_higher, lower_levels_never_raise_rank, wins_no_money,
}
import ./minute { Minute }
import ./ranking { Standing, rank }
import ./report { report_on }
import ./winter { Winter }

// Whether two minutes have the same readings, but for a lone spike that one may have in `spiked`.
pub spec fn may_have_spike(before: Minute, after: Minute, spiked: Neighborhood) -> Bool {
  own = Int(spiked)
  every row in 0..neighborhood_count {
    after.readings[row] == before.readings[row]
      or (row == own and any slot in 0..sensors_per_neighborhood {
        is_lone_spike(before.readings[own], after.readings[own], slot)
      })
  }
}

// Take any period, and add lone spikes of any height to any of one neighborhood's minutes. It's
// ranked only if it was before, and it's no nearer to first place.
pub proof fn lone_spikes_never_raise_rank(before: [Minute], after: [Minute], spiked: Neighborhood) {
  require before.size == after.size
  require every at in 0..before.size { may_have_spike(before[at], after[at], spiked) }
  claim (rank(after)[Int(spiked)].place is none) == (rank(before)[Int(spiked)].place is none)
  claim (rank(after)[Int(spiked)].place else 0) >= (rank(before)[Int(spiked)].place else 0)
  claim is_rank_no_higher(before, after, spiked)
  claim wins_no_money(before, after, spiked)

  prove every at in 0..before.size { is_level_no_higher(before[at], after[at], spiked) } by {
    in_one_minute(before[at], after[at], spiked)
  }

  lower_levels_never_raise_rank(before, after, spiked)
}

// Leaving out the other hours leaves lone spikes as lone spikes, so that holds for any hours.
pub proof fn counted_spikes_are_lone(
  before: [Minute],
  after: [Minute],
  spiked: Neighborhood,
  hours: Hours,
  start: Int,
) {
  require may_have_spikes(before, after, spiked)
  claim may_have_spikes(hours.counted(before, start), hours.counted(after, start), spiked)

  if before.size > 0 {
    last = before.size - 1
    counted_spikes_are_lone(before[..last], after[..last], spiked, hours, start)
  }
}

pub spec fn may_have_spikes(before: [Minute], after: [Minute], spiked: Neighborhood) -> Bool {
  before.size == after.size
    and every at in 0..before.size { may_have_spike(before[at], after[at], spiked) }
}

proof fn in_one_minute(before: Minute, after: Minute, spiked: Neighborhood) {
  require may_have_spike(before, after, spiked)
  claim is_level_no_higher(before, after, spiked)

  own = Int(spiked)
  prove every slot in 0..sensors_per_neighborhood {
    if is_lone_spike(before.readings[own], after.readings[own], slot) {
      (after.levels[own] is none) == (before.levels[own] is none)
        and (after.levels[own] else 0) <= (before.levels[own] else 0)
    }
  } by {
    if is_lone_spike(before.readings[own], after.readings[own], slot) {
      lone_spike_never_raises_level(before.readings[own], after.readings[own], slot)
    }
  }
}

// The rule for a whole report, whatever its hours. The neighborhood is no nearer to first place,
// it's only paid if it was before, and it's paid on no more days, of as many ranked ones.
pub proof fn lone_spikes_gain_nothing(
  before: Winter,
  after: Winter,
  area: Neighborhood,
  period: Period,
  hours: Hours,
  budget: Size,
) {
  require may_have_spikes(before.minutes, after.minutes, area)
  claim if report_on(before, period, hours) returns some(was)
      and report_on(after, period, hours) returns some(now) {
    has_gained_nothing(was.standings, now.standings, area, budget)
      and has_gained_no_days(was.days, now.days, area, budget)
  }

  if report_on(before, period, hours) returns some(was)
      and report_on(after, period, hours) returns some(now) {
    counted_spikes_are_lone(before.during(period), after.during(period), area, hours, period.start)
    in_one_ranking(before.counted(period, hours), after.counted(period, hours), area, budget)
    prove every at in 0..was.days.size {
      has_gained_nothing(was.days[at].standings, now.days[at].standings, area, budget)
    } by {
      run = was.days[at].period
      in_one_ranking(
        before.minutes[run.start..run.end],
        after.minutes[run.start..run.end],
        area,
        budget,
      )
    }

    over_the_days(was.days, now.days, area, budget)
  }
}

spec fn has_gained_nothing(
  was: [Standing],
  now: [Standing],
  area: Neighborhood,
  budget: Size,
) -> Bool {
  own = Int(area)
  (now[own].place is none) == (was[own].place is none)
    and (now[own].place else 0) >= (was[own].place else 0)
    and if is_paid(area, now, budget) { is_paid(area, was, budget) }
}

spec fn has_gained_no_days(was: [Day], now: [Day], area: Neighborhood, budget: Size) -> Bool {
  now.count(one => is_paid_on(one, area, budget)) <= was.count(one => is_paid_on(one, area, budget))
    and now.count(one => is_ranked_on(one, area)) == was.count(one => is_ranked_on(one, area))
}

proof fn in_one_ranking(before: [Minute], after: [Minute], area: Neighborhood, budget: Size) {
  require may_have_spikes(before, after, area)
  claim has_gained_nothing(rank(before), rank(after), area, budget)

  lone_spikes_never_raise_rank(before, after, area)
}

proof fn over_the_days(was: [Day], now: [Day], area: Neighborhood, budget: Size) {
  require was.size == now.size
  require every at in 0..was.size {
    has_gained_nothing(was[at].standings, now[at].standings, area, budget)
  }

  claim has_gained_no_days(was, now, area, budget)
}
