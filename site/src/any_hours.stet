// The proofs of which minutes count, and that no others make a difference.
import ./calendar { Period }
import ./hours { Hours, all_day, stretch_counts }
import ./minute { Minute }
import ./report { report_on }
import ./winter { Winter }

// With all day chosen, every minute of the period counts.
pub proof fn all_day_counts_every_minute(winter: Winter, period: Period) {
  require winter.has(period)
  claim identical(winter.counted(period, all_day), winter.minutes[period.start..period.end])

  stretch_counts(all_day, winter.during(period), period.start, 0, period.length(), true)
}

// Two winters that differ only outside the counted minutes get the same report. The table, the
// advice and the cautions are made from that and the budget alone.
pub proof fn other_minutes_change_nothing(
  one: Winter,
  other: Winter,
  period: Period,
  hours: Hours,
) {
  require one.has(period), other.has(period)
  require every at in period.start..period.end {
    if hours.covers(at) { identical(one.minutes[at], other.minutes[at]) }
  }

  claim if report_on(one, period, hours) returns some(first)
      and report_on(other, period, hours) returns some(second) {
    first == second
  }

  same_minutes_count(one.during(period), other.during(period), hours, period.start)
  prove every run in hours.whole_runs(period) {
    identical(one.minutes[run.start..run.end], other.minutes[run.start..run.end])
  }

  if report_on(one, period, hours) returns some(first)
      and report_on(other, period, hours) returns some(second) {
    prove identical(
      first.plain.map(plain => plain.reading),
      second.plain.map(plain => plain.reading),
    )
  }
}

proof fn same_minutes_count(one: [Minute], other: [Minute], hours: Hours, start: Int) {
  require one.size == other.size
  require every at in 0..one.size {
    if hours.covers(start + at) { identical(one[at], other[at]) }
  }

  claim identical(hours.counted(one, start), hours.counted(other, start))

  if one.size > 0 {
    same_minutes_count(one[..one.size - 1], other[..one.size - 1], hours, start)
  }
}
