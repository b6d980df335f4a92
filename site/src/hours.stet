// The hours of the day that are being ranked, and the stretches of a period that fall in them.
import ./calendar { Period, day, hour }
import ./minute { Minute }

// From `start` o'clock up to, but not including, `end`. They pass midnight if the end is the lower.
pub data Hours { start: Int, end: Int } where 0 <= start <= 23 and 1 <= end <= 24 and start != end

pub const all_day = Hours { start: 0, end: 24 }

// Two numbers that make no sense as hours mean all day.
pub fn hours_between(start: Int, end: Int) -> Hours {
  if 0 <= start <= 23 and 1 <= end <= 24 and start != end { Hours { start, end } } else { all_day }
}

pub fn Hours.text(self) -> Text { "{@start.zero_pad(2)}–{@end.zero_pad(2)}" }

// The rest of the day, if there is any.
pub fn Hours.others(self) -> Hours? {
  if self == all_day { return none }
  Hours { start: @end % 24, end: if @start == 0 { 24 } else { @start } }
}

// Whether a minute of the winter is in these hours.
pub fn Hours.has(self, minute: Int) -> Bool {
  time = minute % day
  if @start < @end {
    @start * hour <= time < @end * hour
  } else {
    time >= @start * hour or time < @end * hour
  }
}

// The stretches of a period that are in these hours. The first and the last may be cut short.
pub fn Hours.runs(self, period: Period) -> List<Period> {
  var runs = List<Period>(), start = period.start
  while start < period.end {
    end = min(@next_edge(start), period.end)
    if @has(start) { runs.push(Period { start, end }) }
    start = end
  }

  runs
}

// The runs that the period doesn't cut short.
pub fn Hours.whole_runs(self, period: Period) -> List<Period> {
  @runs(period).filter(run => run.length() == @length())
}

// In minutes.
fn Hours.length(self) -> Int {
  hour * (if @start < @end { @end - @start } else { @end + 24 - @start })
}

// Of a period's minutes, those that count.
pub fn Hours.pick(self, minutes: [Minute], period: Period) -> List<Minute> {
  require minutes.size == period.length()

  var picked = List<Minute>()
  for run in @runs(period) {
    picked.extend(minutes[run.start - period.start..run.end - period.start])
  }

  picked
}

// The first minute after this one at which a run begins or ends.
fn Hours.next_edge(self, minute: Int) -> Int {
  edge = minute - minute % day + hour * (if @has(minute) { @end } else { @start })
  if edge > minute { edge } else { edge + day }
}
