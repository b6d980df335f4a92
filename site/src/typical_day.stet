// What each neighborhood adds in each hour of the day, over a period.
import ./calendar { Period }
import ./hours { Hours }
import ./minute { Minute }
import ./ranking { Average, rank }
import ./tally { Tally, tally_gives_the_ranking }

// An hour is blank if the period doesn't touch it, and unknown where it would be unranked.
pub type Figure = blank | unknown | adds(Average)

pub fn Figure.amount(self) -> F64? {
  if self is :adds(average) { average.value() } else { none }
}

// The figures are in the district's own order.
pub data TypicalHour { hours: Hours, figures: List<Figure> }

// `minutes` are the winter's, from its start. It's none until the whole period has been invented.
pub fn typical_day(minutes: [Minute], period: Period) -> List<TypicalHour>? {
  claim (result is none) == (period.end > minutes.size)
  claim if result is some(all) {
    all.size == 24 and every start, one in all {
      one.hours.start == start and one.hours.end == start + 1 and one.is_about(minutes, period)
    }
  }

  if period.end > minutes.size { return none }
  List.filled_by(24, start => typical_hour(minutes, period, Hours { start, end: start + 1 }))
}

fn typical_hour(minutes: [Minute], period: Period, hours: Hours) -> TypicalHour {
  require period.end <= minutes.size
  claim result.hours == hours and result.is_about(minutes, period)

  tally = Tally(minutes, period, hours)
  proof tally_gives_the_ranking(
    tally,
    hours.counted(minutes[period.start..period.end], period.start),
  )
  figures = tally.standings().map(standing => {
    if tally.length == 0 { return Figure.blank }
    if standing.is_ranked() { Figure.adds(standing.buildup) } else { Figure.unknown }
  })

  TypicalHour { hours, figures }
}

// Whether its figures are those that the table would give for its hour alone.
spec fn TypicalHour.is_about(self, minutes: [Minute], period: Period) -> Bool {
  counted = @hours.counted(minutes[period.start..period.end], period.start)
  @figures.size == rank(counted).size and every row, standing in rank(counted) {
    match @figures[row] {
      :blank => counted.is_empty()
      :unknown => not counted.is_empty() and standing.place is none
      :adds(average) => standing.place is not none and average == standing.buildup
    }
  }
}
