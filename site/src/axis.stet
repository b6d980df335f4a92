// Chooses the labels along the time axis.
import ./calendar { Period, date_text, day, hour, time_text, week }

const most_ticks = 9

const spacings = [
  15,
  30,
  hour,
  2 * hour,
  3 * hour,
  6 * hour,
  12 * hour,
  day,
  2 * day,
  4 * day,
  week,
  2 * week,
]

pub data Tick { key minute: Int, label: Text, is_date: Bool }

pub fn ticks(shown: Period) -> List<Tick> {
  spacing = spacings.first_where(minutes => minutes * most_ticks >= shown.length())
    else panic("the widest spacing covers the winter")
  var found = List<Tick>()
  for step in shown.start.ceil_div(spacing)..shown.end.ceil_div(spacing) {
    minute = step * spacing
    is_date = minute % day == 0
    found.push(Tick {
      minute,
      label: if is_date { date_text(minute) } else { time_text(minute) },
      is_date,
    })
  }

  found
}

// How far across the view a minute is, which is from 0 to 100 if it's in view.
pub fn percent_across(shown: Period, minute: Int) -> F64 {
  100.0 * F64(minute - shown.start) / F64(shown.length())
}
