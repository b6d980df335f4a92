// What each neighborhood adds in each hour of the day, over a period.
import ./calendar { Period }
import ./hours { Hours }
import ./minute { Minute }
import ./ranking { Average }
import ./tally { Tally }

// An hour is blank if the period doesn't touch it, and unknown where it would be unranked.
pub type Figure = blank | unknown | adds(Average)

pub fn Figure.amount(self) -> F64? {
  if self is :adds(average) { average.value() } else { none }
}

// The figures are in the district's own order.
pub data TypicalHour { hours: Hours, figures: List<Figure> }

// `minutes` are the winter's, from its start. It's none until the whole period has been invented.
pub fn typical_day(minutes: [Minute], period: Period) -> List<TypicalHour>? {
  if period.end > minutes.size { return none }
  List.filled_by(24, start => typical_hour(minutes, period, Hours { start, end: start + 1 }))
}

fn typical_hour(minutes: [Minute], period: Period, hours: Hours) -> TypicalHour {
  tally = Tally(minutes, period, hours)
  figures = tally.standings().map(standing => {
    if tally.length == 0 { return Figure.blank }
    if standing.place is none { Figure.unknown } else { Figure.adds(standing.buildup) }
  })

  TypicalHour { hours, figures }
}
