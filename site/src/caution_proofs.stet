// The rules for four of the cautions, in terms of the counted minutes' readings and not of the
// report's counts.
import ./agreement { is_disputed }
import ./cautions { has_doubtful_fall, missed_by_haze, often_disputed, thinly_ranked }
import ./district { Neighborhood }
import ./minute { Minute }
import ./report { Report }

pub proof fn thin_ranks_follow_the_readings(report: Report, minutes: [Minute], area: Neighborhood) {
  require report.is_about(minutes)

  spec split = split_minutes(minutes, area)
  claim thinly_ranked(report).has(area)
    == (2 * split >= minutes.size and 10 * split < 9 * minutes.size)

  standings_follow_the_readings(report, minutes)
}

// This also covers the count that the caution gives.
pub proof fn disputes_follow_the_readings(report: Report, minutes: [Minute], area: Neighborhood) {
  require report.is_about(minutes)

  spec is_ranked = is_ranked_in(minutes, area)
  spec disputed = minutes.count(minute => {
    minute.buildup(area) is not none and is_disputed(minute.readings[Int(area)])
  })

  claim report.disputed_minutes[Int(area)] == disputed
  claim often_disputed(report).has(area) == (is_ranked and 10 * disputed > minutes.size)

  // Smoke that all of a neighborhood's sensors saw is never often dropped without a word.
  claim if is_ranked and 10 * minutes.count(minute => is_let_off(minute, area)) > minutes.size {
    often_disputed(report).has(area)
  }

  prove report.disputed_minutes[Int(area)] == disputed
  standings_follow_the_readings(report, minutes)
  prove minutes.count(minute => is_let_off(minute, area)) <= disputed
}

// That the haze fell to 0, and that it was found without a neighborhood.
pub proof fn haze_cautions_follow_the_readings(
  report: Report,
  minutes: [Minute],
  area: Neighborhood,
) {
  require report.is_about(minutes)

  spec is_anyone_ranked = Neighborhood.all.any(one => is_ranked_in(minutes, one))
  spec found_without = minutes.count(minute => {
    minute.haze is not none and minute.readings[Int(area)].count(reading => reading is not none) < 3
  })

  claim has_doubtful_fall(report)
    == (is_anyone_ranked and 10 * minutes.count(minute => minute.has_fallen_haze()) > minutes.size)
  claim missed_by_haze(report).has(area) == (is_anyone_ranked and 10 * found_without > minutes.size)

  standings_follow_the_readings(report, minutes)
  prove 0 <= report.haze.count <= minutes.size
  prove report.standings.any(standing => standing.is_ranked()) == is_anyone_ranked
  prove report.haze.count - split_minutes(minutes, area) == found_without
}

proof fn standings_follow_the_readings(report: Report, minutes: [Minute]) {
  require report.is_about(minutes)
  claim report.standings.size == Neighborhood.all.size
  claim every row, standing in report.standings {
    standing.buildup.count == split_minutes(minutes, Neighborhood.all[row])
      and 0 <= standing.buildup.count <= minutes.size
      and (standing.place is not none) == is_ranked_in(minutes, Neighborhood.all[row])
  }
}

// Whether it's charged nothing, though all of its reporting sensors read above the haze.
spec fn is_let_off(minute: Minute, area: Neighborhood) -> Bool {
  minute.buildup(area) == some(0) and every reading in minute.readings[Int(area)] {
    if reading is some(smoke) { smoke > (minute.haze else 0) }
  }
}

spec fn split_minutes(minutes: [Minute], area: Neighborhood) -> Int {
  minutes.count(minute => minute.buildup(area) is not none)
}

spec fn is_ranked_in(minutes: [Minute], area: Neighborhood) -> Bool {
  minutes.size > 0 and 2 * split_minutes(minutes, area) >= minutes.size
}
