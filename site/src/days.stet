// Ranks each day of a period alone. A day is one run of the chosen hours.
import ./advice { is_paid, paid_neighborhoods }
import ./calendar { Period }
import ./district { Neighborhood, neighborhood_count }
import ./hours { Hours, stretch_counts }
import ./minute { Minute }
import ./ranking { Standing, rank }
import ./tally { Tally, tally_gives_the_ranking }

pub data Day { period: Period, standings: List<Standing> }
  where standings.size == neighborhood_count

// The days that are wholly in the period. `minutes` are the winter's, from its start.
pub fn rank_days(minutes: [Minute], period: Period, hours: Hours) -> List<Day> {
  require period.end <= minutes.size
  claim are_days_of(result, minutes, hours.whole_runs(period))

  hours.whole_runs(period).map(run => rank_day(minutes, run, hours))
}

// Whether there's a day for each run, ranked on that run's minutes alone.
pub spec fn are_days_of(days: [Day], minutes: [Minute], runs: [Period]) -> Bool {
  days.size == runs.size and every at, run in runs {
    days[at].period == run and identical(days[at].standings, rank(minutes[run.start..run.end]))
  }
}

fn rank_day(minutes: [Minute], run: Period, hours: Hours) -> Day {
  proved require run.end <= minutes.size, hours.is_stretch(run.start, run.end, true)
  claim result.period == run and identical(result.standings, rank(minutes[run.start..run.end]))

  tally = Tally(minutes, run, hours)
  proof stretch_counts(hours, minutes[run.start..run.end], run.start, 0, run.length(), true)
  proof tally_gives_the_ranking(tally, minutes[run.start..run.end])
  Day { period: run, standings: tally.standings() }
}

fn Day.is_ranked(self, area: Neighborhood) -> Bool { @standings[Int(area)].is_ranked() }

pub table Outcome | label: Str {
  paid            | "Paid"
  unpaid          | "Not paid"
  unranked        | "Unranked"
}

pub fn Day.outcome(self, area: Neighborhood, budget: Size) -> Outcome {
  claim (result == :paid) == is_paid_on(self, area, budget)
  claim (result == :unranked) == not is_ranked_on(self, area)

  if not @is_ranked(area) { return :unranked }
  if paid_neighborhoods(@standings, budget).has(area) { :paid } else { :unpaid }
}

// On how many days a neighborhood would be paid, of those on which it's ranked.
pub data Score { paid: Size, ranked: Size }

pub fn score_of(area: Neighborhood, days: [Day], budget: Size) -> Score {
  claim result.paid == days.count(one => is_paid_on(one, area, budget))
  claim result.ranked == days.count(one => is_ranked_on(one, area))

  Score {
    paid: days.count(one => one.outcome(area, budget) == :paid),
    ranked: days.count(one => one.is_ranked(area)),
  }
}

pub spec fn is_ranked_on(one: Day, area: Neighborhood) -> Bool {
  one.standings[Int(area)].place is not none
}

pub spec fn is_paid_on(one: Day, area: Neighborhood, budget: Size) -> Bool {
  is_ranked_on(one, area) and is_paid(area, one.standings, budget)
}
