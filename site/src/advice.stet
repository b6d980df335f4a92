// Decides where the money should go, and says so in words.
import ./district { Neighborhood }
import ./ranking { Standing }

// The neighborhoods to insulate, with the smokiest first. A tie is paid for in full or not at all.
pub fn paid_standings(standings: [Standing], budget: Size) -> List<Standing> {
  claim result.size <= budget
  claim every standing in result { standing.place is not none and standing.buildup.total > 0 }
  claim is_permutation(
    result,
    standings.filter(standing => is_paid_standing(standing, standings, budget)),
  )
  claim every at in 1..result.size { (result[at - 1].place else 0) <= (result[at].place else 0) }

  for places in reverse 1..=budget {
    invariant places == budget or claimants(standings, places + 1) > budget

    paid = standings.filter(standing => deserves(standing, places))
    if paid.size <= budget {
      proof paid_up_to(standings, budget, places)
      return paid.sorted_by(standing => standing.place else 0)
    }
  }

  proof paid_up_to(standings, budget, 0)
  []
}

pub fn paid_neighborhoods(standings: [Standing], budget: Size) -> List<Neighborhood> {
  claim every area: Neighborhood { result.has(area) == is_paid(area, standings, budget) }

  paid_standings(standings, budget).map(standing => standing.neighborhood)
}

pub spec fn is_paid(area: Neighborhood, standings: [Standing], budget: Int) -> Bool {
  standings.any(own => own.neighborhood == area and is_paid_standing(own, standings, budget))
}

// Whether it adds smoke, and the money covers it along with all that are ahead of it or tied.
pub spec fn is_paid_standing(own: Standing, standings: [Standing], budget: Int) -> Bool {
  own.buildup.total > 0
    and own.place is some(place)
    and place <= budget
    and claimants(standings, place) <= budget
}

spec fn claimants(standings: [Standing], places: Int) -> Int {
  standings.count(rival => is_claimant(rival, places))
}

pub spec fn is_claimant(rival: Standing, places: Int) -> Bool {
  rival.buildup.total > 0 and rival.place is some(place) and place <= places
}

// If the money runs out just after this place, it goes to those that deserve it up to there.
proof fn paid_up_to(standings: [Standing], budget: Size, last: Size) {
  require last <= budget, last == 0 or claimants(standings, last) <= budget
  require last == budget or claimants(standings, last + 1) > budget
  claim identical(
    standings.filter(standing => deserves(standing, last)),
    standings.filter(standing => is_paid_standing(standing, standings, budget)),
  )

  prove every own in standings {
    deserves(own, last) == is_paid_standing(own, standings, budget)
  }
}

// Whether a neighborhood is in the first few places, and adds any smoke at all.
fn deserves(standing: Standing, places: Int) -> Bool {
  standing.place is some(place) and place <= places and standing.buildup.total > 0
}

pub fn headline(standings: [Standing], budget: Size) -> Text {
  paid = paid_neighborhoods(standings, budget)
  if not paid.is_empty() { return "Insulate {listed(paid)}." }
  if not standings.any(standing => standing.is_ranked()) { return "Nobody can be ranked." }
  if tied(standings, budget).is_empty() { "No neighborhood stands out." } else { "It's a tie." }
}

// Those that are in a place that's paid for, but share it with more than the money covers.
pub fn tied(standings: [Standing], budget: Size) -> List<Neighborhood> {
  paid = paid_standings(standings, budget)
  standings
    .filter(standing => deserves(standing, budget) and not paid.has(standing))
    .map(standing => standing.neighborhood)
}

// A list such as "Denj, Guur and Zakh".
pub fn listed(neighborhoods: [Neighborhood]) -> Text {
  labels = neighborhoods.map(neighborhood => neighborhood.label)
  if labels.size < 2 { return labels.join("") }
  "{labels[..labels.size - 1].join(", ")} and {labels[labels.size - 1]}"
}
