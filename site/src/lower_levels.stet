// The proof that a neighborhood whose level is no higher is no nearer to first place. The proofs
// about spikes and plumes only have to show that they don't raise a level.
import ./advice { is_paid }
import ./counting { count_is_no_less }
import ./district { Neighborhood, neighborhood_count }
import ./haze { haze_follows_a_fall }
import ./minute { Minute }
import ./ranking { Average, average_buildup, average_buildups, is_ahead, rank }
import ./who_is_paid { is_as_smoky, money_goes_to_the_smokiest }

// Whether two minutes have the same levels, but that the area's may have fallen.
pub spec fn is_level_no_higher(before: Minute, after: Minute, area: Neighborhood) -> Bool {
  own = Int(area)
  (after.levels[own] is none) == (before.levels[own] is none)
    and (after.levels[own] else 0) <= (before.levels[own] else 0)
    and every row in 0..neighborhood_count { row == own or after.levels[row] == before.levels[row] }
}

// The area is ranked only if it was before, its figure is no higher, and it's no nearer to first
// place.
pub spec fn is_rank_no_higher(before: [Minute], after: [Minute], area: Neighborhood) -> Bool {
  (was, now) = (rank(before)[Int(area)], rank(after)[Int(area)])
  (now.place is none) == (was.place is none)
    and (now.place else 0) >= (was.place else 0)
    and now.buildup.count == was.buildup.count
    and now.buildup.total <= was.buildup.total
}

// Whatever the budget, the area is only paid if it was before.
pub spec fn wins_no_money(before: [Minute], after: [Minute], area: Neighborhood) -> Bool {
  every budget: Size {
    if is_paid(area, rank(after), budget) { is_paid(area, rank(before), budget) }
  }
}

pub proof fn lower_levels_never_raise_rank(before: [Minute], after: [Minute], area: Neighborhood) {
  require before.size == after.size
  require every at in 0..before.size { is_level_no_higher(before[at], after[at], area) }
  claim is_rank_no_higher(before, after, area)
  claim wins_no_money(before, after, area)

  prove every other: Neighborhood { is_no_worse(before, after, area, other) } by {
    over_a_period(before, after, area, other)
  }

  (was, now) = (average_buildups(before), average_buildups(after))
  (own_was, own_now, length) = (was[Int(area)], now[Int(area)], before.size)

  // A rival that was ahead still is, and one that was at least tied still is too.
  count_is_no_less(
    was,
    now,
    rival => is_ahead(rival, own_was, length),
    rival => is_ahead(rival, own_now, length),
  )
  count_is_no_less(
    was,
    now,
    rival => is_as_smoky(rival, own_was, length),
    rival => is_as_smoky(rival, own_now, length),
  )
  prove every budget: Size {
    if is_paid(area, rank(after), budget) { is_paid(area, rank(before), budget) }
  } by {
    money_goes_to_the_smokiest(before, area, budget)
    money_goes_to_the_smokiest(after, area, budget)
  }
}

// No minute is gained or lost, the area's total is no higher, and no other's is
// lower.
spec fn is_no_worse(
  before: [Minute],
  after: [Minute],
  area: Neighborhood,
  other: Neighborhood,
) -> Bool {
  (was, now) = (average_buildup(before, other), average_buildup(after, other))
  now.count == was.count
    and if other == area { now.total <= was.total } else { now.total >= was.total }
}

proof fn over_a_period(before: [Minute], after: [Minute], area: Neighborhood, other: Neighborhood) {
  require before.size == after.size
  require every at in 0..before.size { is_level_no_higher(before[at], after[at], area) }
  claim is_no_worse(before, after, area, other)

  if before.size > 0 {
    last = before.size - 1
    over_a_period(before[..last], after[..last], area, other)
    in_one_minute(before[last], after[last], area, other)
  }
}

proof fn in_one_minute(before: Minute, after: Minute, area: Neighborhood, other: Neighborhood) {
  require is_level_no_higher(before, after, area)
  claim (after.buildup(other) is none) == (before.buildup(other) is none)
  claim if other == area {
    (after.buildup(other) else 0) <= (before.buildup(other) else 0)
  }

  claim if other != area {
    (after.buildup(other) else 0) >= (before.buildup(other) else 0)
  }

  haze_follows_a_fall(before.levels, after.levels, Int(area))
}
