// The proofs of what has to hold whatever hours are chosen. They compare the reports on two
// winters.
import ./advice { is_paid }
import ./calendar { Period }
import ./days { Day, is_paid_on, is_ranked_on }
import ./district { Neighborhood }
import ./hours { Hours, all_day, stretch_counts }
import ./lone_spikes { counted_spikes_are_lone, lone_spikes_never_raise_rank, may_have_spikes }
import ./minute { Minute }
import ./ranking { Standing, rank }
import ./report { report_on }
import ./winter { Winter }

// With all day chosen, every minute of the period counts, as it did before there were hours.
pub proof fn all_day_counts_every_minute(winter: Winter, period: Period) {
  require winter.has(period)
  claim identical(winter.counted(period, all_day), winter.minutes[period.start..period.end])

  stretch_counts(all_day, winter.during(period), period.start, 0, period.length(), true)
}

// Two winters that differ only outside the counted minutes get the same report. The table, the
// advice and the cautions are made from that and the budget alone.
pub proof fn other_minutes_change_nothing(
  one: Winter,
  other: Winter,
  period: Period,
  hours: Hours,
) {
  require one.has(period), other.has(period)
  require every at in period.start..period.end {
    if hours.covers(at) { identical(one.minutes[at], other.minutes[at]) }
  }

  claim if report_on(one, period, hours) returns some(first)
      and report_on(other, period, hours) returns some(second) {
    first == second
  }

  same_minutes_count(one.during(period), other.during(period), hours, period.start)
  prove every run in hours.whole_runs(period) {
    identical(one.minutes[run.start..run.end], other.minutes[run.start..run.end])
  }

  if report_on(one, period, hours) returns some(first)
      and report_on(other, period, hours) returns some(second) {
    prove identical(
      first.plain.map(plain => plain.reading),
      second.plain.map(plain => plain.reading),
    )
  }
}

proof fn same_minutes_count(one: [Minute], other: [Minute], hours: Hours, start: Int) {
  require one.size == other.size
  require every at in 0..one.size {
    if hours.covers(start + at) { identical(one[at], other[at]) }
  }

  claim identical(hours.counted(one, start), hours.counted(other, start))

  if one.size > 0 {
    same_minutes_count(one[..one.size - 1], other[..one.size - 1], hours, start)
  }
}

// Add lone spikes to any of one neighborhood's minutes. It's no nearer to first place, it's only
// paid if it was before, and it's paid on no more days, of as many ranked ones.
pub proof fn lone_spikes_gain_nothing(
  before: Winter,
  after: Winter,
  area: Neighborhood,
  period: Period,
  hours: Hours,
  budget: Size,
) {
  require may_have_spikes(before.minutes, after.minutes, area)
  claim if report_on(before, period, hours) returns some(was)
      and report_on(after, period, hours) returns some(now) {
    has_gained_nothing(was.standings, now.standings, area, budget)
      and has_gained_no_days(was.days, now.days, area, budget)
  }

  if report_on(before, period, hours) returns some(was)
      and report_on(after, period, hours) returns some(now) {
    counted_spikes_are_lone(before.during(period), after.during(period), area, hours, period.start)
    in_one_ranking(before.counted(period, hours), after.counted(period, hours), area, budget)
    prove every at in 0..was.days.size {
      has_gained_nothing(was.days[at].standings, now.days[at].standings, area, budget)
    } by {
      run = was.days[at].period
      in_one_ranking(
        before.minutes[run.start..run.end],
        after.minutes[run.start..run.end],
        area,
        budget,
      )
    }

    over_the_days(was.days, now.days, area, budget)
  }
}

spec fn has_gained_nothing(
  was: [Standing],
  now: [Standing],
  area: Neighborhood,
  budget: Size,
) -> Bool {
  own = Int(area)
  (now[own].place is none) == (was[own].place is none)
    and (now[own].place else 0) >= (was[own].place else 0)
    and if is_paid(area, now, budget) { is_paid(area, was, budget) }
}

spec fn has_gained_no_days(was: [Day], now: [Day], area: Neighborhood, budget: Size) -> Bool {
  now.count(one => is_paid_on(one, area, budget)) <= was.count(one => is_paid_on(one, area, budget))
    and now.count(one => is_ranked_on(one, area)) == was.count(one => is_ranked_on(one, area))
}

proof fn in_one_ranking(before: [Minute], after: [Minute], area: Neighborhood, budget: Size) {
  require may_have_spikes(before, after, area)
  claim has_gained_nothing(rank(before), rank(after), area, budget)

  lone_spikes_never_raise_rank(before, after, area)
}

proof fn over_the_days(was: [Day], now: [Day], area: Neighborhood, budget: Size) {
  require was.size == now.size
  require every at in 0..was.size {
    has_gained_nothing(was[at].standings, now[at].standings, area, budget)
  }

  claim has_gained_no_days(was, now, area, budget)
}
