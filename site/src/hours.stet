// The hours of the day that are being ranked, and the stretches of a period that fall in them.
import ./calendar { Period, day, hour, winter_length }
import ./minute { Minute }

// From `start` o'clock up to, but not including, `end`. They pass midnight if the end is the lower.
pub data Hours { start: Int, end: Int } where 0 <= start <= 23 and 1 <= end <= 24 and start != end

pub const all_day = Hours { start: 0, end: 24 }

// Two numbers that make no sense as hours mean all day.
pub fn hours_between(start: Int, end: Int) -> Hours {
  if 0 <= start <= 23 and 1 <= end <= 24 and start != end { Hours { start, end } } else { all_day }
}

pub fn Hours.text(self) -> Text { "{@start.zero_pad(2)}–{@end.zero_pad(2)}" }

// The rest of the day, if there is any.
pub fn Hours.others(self) -> Hours? {
  if self == all_day { return none }
  Hours { start: @end % 24, end: if @start == 0 { 24 } else { @start } }
}

// Whether a minute of the winter is in these hours.
pub fn Hours.has(self, minute: Int) -> Bool {
  claim if minute >= 0 { result == @covers(minute) }

  time = minute % day
  if @start < @end {
    @start * hour <= time < @end * hour
  } else {
    time >= @start * hour or time < @end * hour
  }
}

// The stretches of a period that are in these hours. The first and the last may be cut short.
pub fn Hours.runs(self, period: Period) -> List<Period> {
  claim @are_runs(result, period.start, period.end)
  claim every run in result { run.end <= @next_edge(run.start) }

  var runs = List<Period>(), start = period.start
  while start < period.end {
    end = min(@next_edge(start), period.end)
    if @has(start) { runs.push(Period { start, end }) }
    start = end
  }

  runs
}

// The runs that the period doesn't cut short.
pub fn Hours.whole_runs(self, period: Period) -> List<Period> {
  claim every run in result {
    period.start <= run.start and run.end <= period.end and @is_stretch(run.start, run.end, true)
  }

  claim every run in result {
    run.start % day == @start * 60 and run.end - run.start == @length()
  }

  whole = @runs(period).filter(run => run.length() == @length())
  prove every run in whole { run.start % day == @start * 60 } by {
    whole_run_starts_on_time(self, run)
  }

  whole
}

// In minutes.
fn Hours.length(self) -> Int {
  hour * (if @start < @end { @end - @start } else { @end + 24 - @start })
}

// Of a period's minutes, those that count.
pub fn Hours.pick(self, minutes: [Minute], period: Period) -> List<Minute> {
  require minutes.size == period.length()
  claim identical(result, @counted(minutes, period.start))

  var picked = List<Minute>()
  runs = @runs(period)
  for done, run in runs {
    proof next_run_counts(self, minutes, period.start, runs, done)
    picked.extend(minutes[run.start - period.start..run.end - period.start])
  }

  proof all_runs_count(self, minutes, period.start, runs)
  picked
}

// The first minute after this one at which a run begins or ends.
fn Hours.next_edge(self, minute: Int) -> Int {
  require 0 <= minute < winter_length
  claim result > minute
  claim every later in minute..result { @covers(later) == @covers(minute) }

  edge = minute - minute % day + hour * (if @has(minute) { @end } else { @start })
  if edge > minute { edge } else { edge + day }
}

// Whether the clock has gone past the start by less than it takes to reach the end.
pub spec fn Hours.covers(self, minute: Int) -> Bool {
  opaque

  (minute / 60 + 24 - @start) % 24 <= (@end + 23 - @start) % 24
}

// The minutes that count, of some that begin at `start`, said the slow and obvious way.
pub spec fn Hours.counted(self, minutes: [Minute], start: Int) -> [Minute] {
  claim result.size <= minutes.size

  last = minutes.last() else return []
  earlier = @counted(minutes[..minutes.size - 1], start)
  if @covers(start + minutes.size - 1) { earlier + [last] } else { earlier }
}

// Whether the runs are in order, and have just the minutes from `start` to `end` that count.
pub spec fn Hours.are_runs(self, runs: [Period], start: Int, end: Int) -> Bool {
  @is_stretch(reached(start, runs, runs.size), end, false) and every done, run in runs {
    start <= run.start
      and run.end <= end
      and @is_stretch(reached(start, runs, done), run.start, false)
      and @is_stretch(run.start, run.end, true)
  }
}

// Whether these minutes are all in the hours, or all out of them.
pub spec fn Hours.is_stretch(self, start: Int, end: Int, is_inside: Bool) -> Bool {
  0 <= start <= end <= winter_length and every at in start..end { @covers(at) == is_inside }
}

// Where the first few runs end.
pub spec fn reached(start: Int, runs: [Period], done: Int) -> Int {
  if done == 0 { start } else { runs[done - 1].end }
}

// The minutes that count, up to there.
pub spec fn Hours.counted_in(
  self,
  minutes: [Minute],
  start: Int,
  runs: [Period],
  done: Int,
) -> [Minute] {
  @counted(minutes[..reached(start, runs, done) - start], start)
}

// These two show that a loop over the runs goes through just the minutes that count.
pub proof fn next_run_counts(
  hours: Hours,
  minutes: [Minute],
  start: Int,
  runs: [Period],
  done: Int,
) {
  require start >= 0, hours.are_runs(runs, start, start + minutes.size), 0 <= done < runs.size
  claim identical(
    hours.counted_in(minutes, start, runs, done + 1),
    hours.counted_in(minutes, start, runs, done)
      + minutes[runs[done].start - start..runs[done].end - start],
  )

  stretch_counts(
    hours,
    minutes,
    start,
    reached(start, runs, done) - start,
    runs[done].start - start,
    false,
  )
  stretch_counts(hours, minutes, start, runs[done].start - start, runs[done].end - start, true)
}

pub proof fn all_runs_count(hours: Hours, minutes: [Minute], start: Int, runs: [Period]) {
  require start >= 0, hours.are_runs(runs, start, start + minutes.size)
  claim identical(hours.counted_in(minutes, start, runs, runs.size), hours.counted(minutes, start))
}

pub proof fn stretch_counts(
  hours: Hours,
  minutes: [Minute],
  start: Int,
  from: Int,
  to: Int,
  is_inside: Bool,
) {
  require 0 <= from <= to <= minutes.size, hours.is_stretch(start + from, start + to, is_inside)
  claim identical(
    hours.counted(minutes[..to], start),
    if is_inside {
      hours.counted(minutes[..from], start) + minutes[from..to]
    } else {
      hours.counted(minutes[..from], start)
    },
  )

  if from < to {
    stretch_counts(hours, minutes, start, from, to - 1, is_inside)
  }
}

proof fn whole_run_starts_on_time(hours: Hours, run: Period) {
  require hours.has(run.start),
    run.end <= hours.next_edge(run.start),
    run.length() == hours.length()
  claim run.start % day == hours.start * 60
}
