// The stretch of the winter that's in view, and the ways to move it.
import ./calendar { Period, day, hour, period_near, week, winter_length }

pub const shortest_view = 2 * hour
pub const evening_start = 18 * hour

// It keeps fractions of a minute, so that a slow gesture isn't rounded away.
pub type Viewport { start: F64, length: F64 }

// A view of this period, which is widened about its middle if it's very short.
pub fn Viewport.new(period: Period) -> Viewport {
  spare = max(0, shortest_view - period.length())
  within_winter(F64(period.start - spare / 2), F64(period.length()))
}

fn within_winter(start: F64, length: F64) -> Viewport {
  allowed = allowed_length(length)
  Viewport { start: start.clamp(0.0, F64(winter_length) - allowed), length: allowed }
}

fn allowed_length(length: F64) -> F64 { length.clamp(F64(shortest_view), F64(winter_length)) }

pub fn Viewport.period(self) -> Period {
  claim result.length() >= shortest_view

  length = @length.round().to_int_clamped(shortest_view, winter_length)
  period_near(@start.round().to_int_clamped(0, winter_length), length)
}

// Magnifies the view, and brings what was at `from` to `to`. Those run from 0 at the left to 1.
pub fn Viewport.moved(self, from: F64, to: F64, scale: F64) -> Viewport {
  length = allowed_length(@length / scale)
  within_winter(@start + from * @length - to * length, length)
}

// A view that's part of the way to another. The zoom changes at a steady rate, and the view slides
// in step with it, so that the goal doesn't swing out of sight.
pub fn Viewport.toward(self, goal: Viewport, progress: F64) -> Viewport {
  length = @length * (goal.length / @length).pow(progress)
  growth = goal.length - @length
  slide = if growth.abs() < 1.0 { progress } else { (length - @length) / growth }
  within_winter(@start + (goal.start - @start) * slide, length)
}

// The minute that's this far across a view, or the nearest one that's in it.
pub fn minute_at(shown: Period, across: F64) -> Int {
  claim shown.has(result)

  shown.start + (across * F64(shown.length())).floor().to_int_clamped(0, shown.length() - 1)
}

pub table Span | label: Str | length: Int {
  winter       | "Winter"   | winter_length
  month        | "Month"    | 30 * day
  week         | "Week"     | week
  day          | "Day"      | day
  evening      | "Evening"  | day - evening_start
}

// The span about the day that has this minute in it.
pub fn Span.around(self, minute: Int) -> Period {
  date = minute / day
  if self == :evening { return period_near(date * day + evening_start, @length) }
  period_near((date - @length / day / 2) * day, @length)
}

// The view before or after this one, for a `direction` of -1 or 1. An evening is followed by the
// next evening.
pub fn stepped(shown: Period, direction: Int) -> Period {
  if shown != Span.evening.around(shown.start) {
    return period_near(shown.start + direction * shown.length(), shown.length())
  }

  Span.evening.around((shown.start + direction * day).clamp(0, winter_length - 1))
}

// Where a view goes when it's carried to another part of the winter. It moves by whole days, so an
// evening stays an evening. The whole winter has nowhere to go, so it gives way to a week.
pub fn carried_to(shown: Period, minute: Int) -> Period {
  if shown.length() == winter_length { return Span.week.around(minute) }
  days = minute / day - (shown.start + shown.length() / 2) / day
  period_near(shown.start + days * day, shown.length())
}
