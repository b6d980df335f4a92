// The proofs that follow the money from the readings, through the ranking, to the advice.
import ./advice { is_claimant, is_paid, is_paid_standing }
import ./counting { count_is_no_less }
import ./district { Neighborhood }
import ./minute { Minute }
import ./ranking { Average, average_buildups, place_among, rank, smokier_comes_first }

// A neighborhood is paid exactly when it's ranked, adds some smoke, and the money covers every
// ranked one whose average is at least as high, itself included.
pub proof fn money_goes_to_the_smokiest(minutes: [Minute], area: Neighborhood, budget: Size) {
  spec averages = average_buildups(minutes)
  spec own = averages[Int(area)]
  claim is_paid(area, rank(minutes), budget)
    == (covers_half(own, minutes.size)
      and own.total > 0
      and averages.count(rival => is_as_smoky(rival, own, minutes.size)) <= budget)

  standings = rank(minutes)
  standing = standings[Int(area)]
  prove is_paid(area, rank(minutes), budget) == is_paid_standing(standing, standings, budget)
  if standing.place is some(place) and own.total > 0 {
    prove every row in 0..averages.size {
      is_claimant(standings[row], place) == is_as_smoky(averages[row], own, minutes.size)
    } by {
      if covers_half(averages[row], minutes.size) {
        smokier_comes_first(averages, own, averages[row], minutes.size)
      }
    }

    // Each of the two counts is no less than the other, so they're equal.
    count_is_no_less(
      standings,
      averages,
      rival => is_claimant(rival, place),
      rival => is_as_smoky(rival, own, minutes.size),
    )
    count_is_no_less(
      averages,
      standings,
      rival => is_as_smoky(rival, own, minutes.size),
      rival => is_claimant(rival, place),
    )

    // So money for the whole tie also reaches its place.
    place_is_within_tie(averages, own, minutes.size)
  }
}

proof fn place_is_within_tie(averages: [Average], own: Average, length: Int) {
  require averages.has(own), covers_half(own, length)
  claim (place_among(own, averages, length) else 0)
    <= averages.count(rival => is_as_smoky(rival, own, length))
}

spec fn covers_half(average: Average, length: Int) -> Bool {
  average.count > 0 and 2 * average.count >= length
}

pub spec fn is_as_smoky(rival: Average, own: Average, length: Int) -> Bool {
  covers_half(rival, length) and rival.total * own.count >= own.total * rival.count
}
