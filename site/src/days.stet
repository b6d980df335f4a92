// Ranks each day of a period alone. A day is one run of the chosen hours.
import ./advice { paid_for }
import ./calendar { Period }
import ./district { Neighborhood }
import ./hours { Hours }
import ./minute { Minute }
import ./ranking { Standing }
import ./tally { Tally }

pub data Day { period: Period, standings: List<Standing> }

// The days that are wholly in the period. `minutes` are the winter's, from its start.
pub fn rank_days(minutes: [Minute], period: Period, hours: Hours) -> List<Day> {
  require period.end <= minutes.size

  hours.whole_runs(period)
    .map(run => Day { period: run, standings: Tally(minutes, run, hours).standings() })
}

pub table Outcome | label: Str {
  paid            | "Paid"
  unpaid          | "Not paid"
  unranked        | "Unranked"
}

pub fn Day.outcome(self, area: Neighborhood, budget: Size) -> Outcome {
  if @standings[Int(area)].place is none { return :unranked }
  if paid_for(@standings, budget).has(area) { :paid } else { :unpaid }
}

// On how many days a neighborhood would be paid, of those on which it's ranked.
pub data Score { paid: Size, ranked: Size }

pub fn score_of(area: Neighborhood, days: [Day], budget: Size) -> Score {
  Score {
    paid: days.count(one => one.outcome(area, budget) == :paid),
    ranked: days.count(one => one.standings[Int(area)].place is not none),
  }
}
