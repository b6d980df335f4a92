// Finds when the advice on a period rests on too little, and who each caution names. Their words
// are in caution_words.stet, and caution_proofs.stet follows them back to the readings.
import ./advice { is_paid, paid_neighborhoods, tied }
import ./close_calls { close_call }
import ./days { is_paid_on, is_ranked_on, score_of }
import ./district { Neighborhood }
import ./report { Report }

const fewest_days_to_doubt = 7

pub type Kind =
  | no_minute_counts
  | tie
  | close_call
  | unranked
  | thinly_ranked
  | often_disputed
  | fallen_haze
  | missed_by_haze
  | seldom_paid

pub data Caution { kind: Kind, named: List<Neighborhood> = [] }

// What a planner should know before acting on the headline, in the order in which it's said.
pub fn cautions(report: Report, budget: Size) -> List<Caution> {
  if report.counted_minutes == 0 { return [Caution { kind: :no_minute_counts }] }

  possible: List<Caution?> = [
    naming(:tie, tied(report.standings, budget)),
    naming(:close_call, close_call(report.standings, budget)),
    naming(:unranked, report.unranked()),
    naming(:thinly_ranked, thinly_ranked(report)),
    naming(:often_disputed, often_disputed(report)),
    if has_doubtful_fall(report) { Caution { kind: :fallen_haze } } else { none },
    naming(:missed_by_haze, missed_by_haze(report)),
    naming(:seldom_paid, seldom_paid(report, budget)),
  ]
  possible.filter_map(caution => caution)
}

// There's no caution if there's nobody to name.
fn naming(kind: Kind, take named: List<Neighborhood>) -> Caution? {
  if named.is_empty() { none } else { Caution { kind, named } }
}

// Those that are ranked on less than nine tenths of the counted minutes.
pub fn thinly_ranked(report: Report) -> List<Neighborhood> {
  Neighborhood.all.filter(area => {
    report.is_ranked(area)
      and is_over_a_tenth(report, report.counted_minutes - report.split_minutes(area))
  })
}

// Those that are ranked, and were disputed in over a tenth of the counted minutes.
pub fn often_disputed(report: Report) -> List<Neighborhood> {
  Neighborhood.all.filter(area => {
    report.is_ranked(area) and is_over_a_tenth(report, report.disputed_minutes[Int(area)])
  })
}

pub fn has_doubtful_fall(report: Report) -> Bool { spoils_figures(report, report.fallen_minutes) }

// Those that the haze was often found without. A minute that has a haze is split in every
// neighborhood that has enough sensors, so the rest of those minutes are the ones to count.
pub fn missed_by_haze(report: Report) -> List<Neighborhood> {
  Neighborhood.all.filter(area => {
    spoils_figures(report, report.haze.count - report.split_minutes(area))
  })
}

// Those that are paid for the period, and would be on fewer than half of their ranked days.
fn seldom_paid(report: Report, budget: Size) -> List<Neighborhood> {
  claim every area: Neighborhood {
    ranked = report.days.count(one => is_ranked_on(one, area))
    paid = report.days.count(one => is_paid_on(one, area, budget))
    result.has(area)
      == (is_paid(area, report.standings, budget) and ranked >= 7 and paid < ranked - paid)
  }

  paid_neighborhoods(report.standings, budget).filter(area => {
    score = score_of(area, report.days, budget)
    score.ranked >= fewest_days_to_doubt and 2 * score.paid < score.ranked
  })
}

// The haze is only doubted if there's a figure for it to spoil.
fn spoils_figures(report: Report, minutes: Int) -> Bool {
  report.standings.any(standing => standing.is_ranked()) and is_over_a_tenth(report, minutes)
}

fn is_over_a_tenth(report: Report, minutes: Int) -> Bool { 10 * minutes > report.counted_minutes }
