// Finds whether the money only just went where it did.
import ./advice { paid_standings }
import ./district { Neighborhood }
import ./minute { Minute }
import ./ranking { Average, Standing, average_buildups, rank, smokier_comes_first }

const close_margin = 3  // In µg/m³.

// The last that's paid and the runner-up, if a sensor's error could have swapped them.
pub fn close_call(standings: [Standing], budget: Size) -> List<Neighborhood> {
  spec all_paid = paid_standings(standings, budget)
  claim if all_paid.last() is some(one)
      and runner_up(standings, all_paid) is some(other)
      and is_close(one.buildup, other.buildup) {
    result == [one.neighborhood, other.neighborhood]
  } else {
    result.is_empty()
  }

  paid = paid_standings(standings, budget)
  (some(last), some(next)) = (paid.last(), runner_up(standings, paid)) else return []
  if not last.buildup.leads_by_under(close_margin, next.buildup) { return [] }
  [last.neighborhood, next.neighborhood]
}

// The first in the table that's ranked and isn't paid.
fn runner_up(standings: [Standing], paid: [Standing]) -> Standing? {
  claim if result is some(next) {
    standings.has(next) and next.place is not none and not paid.has(next)
  }

  claim every other in standings {
    if other.place is some(place) and not paid.has(other) {
      result is some(next) and (next.place else 0) <= place
    }
  }

  others = standings.filter(standing => standing.is_ranked() and not paid.has(standing))
  others.min_by(standing => standing.place else 0)
}

// Unless a close call is mentioned, all that are paid lead all that were passed over by 3 or more.
pub proof fn no_close_call_is_hidden(
  minutes: [Minute],
  budget: Size,
  one: Standing,
  other: Standing,
) {
  spec standings = rank(minutes)

  require paid_standings(standings, budget).has(one),
    not paid_standings(standings, budget).has(other)
  require standings.has(other), other.place is not none

  claim if is_close(one.buildup, other.buildup) { not close_call(standings, budget).is_empty() }

  // The last one paid and the runner-up lie between these two, so their gap is no wider.
  (paid, averages) = (paid_standings(standings, budget), average_buildups(minutes))
  if paid.last() is some(last) and runner_up(standings, paid) is some(next) {
    prove standings.has(one) and standings.has(last)
    smokier_comes_first(averages, last.buildup, one.buildup, minutes.size)
    smokier_comes_first(averages, other.buildup, next.buildup, minutes.size)
    inner_gap_is_no_wider(one.buildup, last.buildup, next.buildup, other.buildup)
  }
}

proof fn inner_gap_is_no_wider(top: Average, high: Average, low: Average, bottom: Average) {
  require top.count > 0, high.count > 0, low.count > 0, bottom.count > 0
  require top.total * high.count >= high.total * top.count
  require low.total * bottom.count >= bottom.total * low.count
  claim if is_close(top, bottom) { is_close(high, low) }
}

spec fn is_close(ahead: Average, behind: Average) -> Bool {
  ahead.total * behind.count - behind.total * ahead.count < 3 * ahead.count * behind.count
}
