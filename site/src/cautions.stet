// Says when the advice on a period rests on too little.
import ./advice { is_paid, names, paid_neighborhoods, tied }
import ./agreement { is_disputed }
import ./close_calls { close_call }
import ./days { is_paid_on, is_ranked_on, score_of }
import ./district { Neighborhood }
import ./hours { all_day }
import ./minute { Minute }
import ./ranking { Standing }
import ./report { Report }

const fewest_days_to_doubt = 7

// What a planner should know before acting on the headline.
pub fn cautions(report: Report, budget: Size) -> List<Text> {
  if report.counted_minutes == 0 {
    return ["This period has none of the hours {report.hours.text()}, so there's nothing to rank."]
  }

  standings = report.standings
  var found = List<Text>()
  rivals = tied(standings, budget)
  if not rivals.is_empty() {
    found.push("{names(rivals)} are tied, and the money won't cover them all.")
  }

  if close_call(standings, budget) is some(pair) {
    found.push("It's a close call between {names(pair)}.")
  }

  unranked = standings.filter(standing => not standing.is_ranked())
  if unranked.size == standings.size {
    found.push("Too few sensors were reporting for most of {whole(report, "this period")}.")
  } else if not unranked.is_empty() {
    found.push(
      "{names(unranked)} can't be ranked: too few sensors were reporting for most of {whole(report, "this period")}."
    )
  }

  thin = thinly_ranked(report)
  if not thin.is_empty() {
    whose = if thin.size == 1 { "Its" } else { "Their" }
    found.push("{shares(report, thin)}. {whose} smokiest hours may be missing.")
  }

  disputed = often_disputed(report)
  if not disputed.is_empty() {
    figures = if disputed.size == 1 { "its figure" } else { "their figures" }
    found.push(
      "{disputes(report, disputed)}. Such minutes count as 0, so {figures} may be too low."
    )
  }

  if has_doubtful_fall(report) {
    share = "{report.fallen_minutes.with_commas()} of {report.counted_minutes.with_noun("minute", "minutes")}"
    found.push(
      "The haze fell to 0 in {share}, when sensors disagreed, so the figures may be too high."
    )
  }

  missed = missed_by_haze(report)
  if not missed.is_empty() {
    each_of = if missed.size == 1 { "" } else { "each of " }
    found.push(
      "The haze was found without {each_of}{names(missed)} for over a tenth of {whole(report, "the period")}, so the figures may be too low."
    )
  }

  seldom = seldom_paid(report, budget)
  if not seldom.is_empty() {
    found.push("Ranked day by day, {scores(report, seldom, budget)}.")
  }

  found
}

// What a share is a share of, which is only the period if all of that counts.
fn whole(report: Report, period: Str) -> Text {
  if report.hours == all_day { period } else { "the counted minutes" }
}

fn is_over_a_tenth(report: Report, minutes: Int) -> Bool { 10 * minutes > report.counted_minutes }

// Those that are ranked on less than nine tenths of the period.
fn thinly_ranked(report: Report) -> List<Standing> {
  report.standings.filter(standing => {
    standing.is_ranked()
      and is_over_a_tenth(report, report.counted_minutes - standing.buildup.count)
  })
}

// Those that are ranked, and were disputed in over a tenth of the period.
fn often_disputed(report: Report) -> List<Neighborhood> {
  ranked = report.standings.filter(standing => standing.is_ranked())
  ranked
    .map(standing => standing.neighborhood)
    .filter(area => is_over_a_tenth(report, report.disputed_minutes[Int(area)]))
}

// Such as "Guur's sensors agreed on nothing in 13 of 60 minutes, and Zakh's in 9".
fn disputes(report: Report, areas: [Neighborhood]) -> Text {
  var clauses = List<Text>()
  for area in areas.sorted_by(one => -report.disputed_minutes[Int(one)]) {
    count = report.disputed_minutes[Int(area)].with_commas()
    clauses.push(
      if clauses.is_empty() {
        "{area.label}'s sensors agreed on nothing in {count} of {report.counted_minutes.with_noun("minute", "minutes")}"
      } else {
        "{area.label}'s in {count}"
      }
    )
  }

  clauses.join(", and ")
}

// The haze is only doubted if there's a figure for it to spoil.
fn spoils_figures(report: Report, minutes: Int) -> Bool {
  report.standings.any(standing => standing.is_ranked()) and is_over_a_tenth(report, minutes)
}

fn has_doubtful_fall(report: Report) -> Bool { spoils_figures(report, report.fallen_minutes) }

// Those that the haze was often found without. A minute that has a haze is split in every
// neighborhood that has enough sensors, so the rest of those minutes are the ones to count.
fn missed_by_haze(report: Report) -> List<Standing> {
  report.standings.filter(
    standing => spoils_figures(report, report.haze.count - standing.buildup.count)
  )
}

// Such as "Denj and Guur are ranked on 66% of the period, and Zakh on 80%".
fn shares(report: Report, standings: [Standing]) -> Text {
  var clauses = List<Text>()
  for percent in Set.of(standings.filter_map(standing => report.percent_split(standing)).sorted()) {
    group = standings.filter(standing => report.percent_split(standing) == some(percent))
    verb = if group.size == 1 { "is" } else { "are" }
    clauses.push(
      if clauses.is_empty() {
        "{names(group)} {verb} ranked on {percent}% of {whole(report, "the period")}"
      } else {
        "{names(group)} on {percent}%"
      }
    )
  }

  clauses.join(", and ")
}

// Those that are paid for the period, and would be on fewer than half of their ranked days.
fn seldom_paid(report: Report, budget: Size) -> List<Neighborhood> {
  claim every area: Neighborhood {
    ranked = report.days.count(one => is_ranked_on(one, area))
    paid = report.days.count(one => is_paid_on(one, area, budget))
    result.has(area)
      == (is_paid(area, report.standings, budget) and ranked >= 7 and paid < ranked - paid)
  }

  paid_neighborhoods(report.standings, budget).filter(area => {
    score = score_of(area, report.days, budget)
    score.ranked >= fewest_days_to_doubt and 2 * score.paid < score.ranked
  })
}

// Such as "Guur would be paid on only 3 of 7 days, and Denj on only 2 of 8".
fn scores(report: Report, areas: [Neighborhood], budget: Size) -> Text {
  var clauses = List<Text>()
  for area in areas {
    score = score_of(area, report.days, budget)
    share = "on only {score.paid} of {score.ranked}"
    clauses.push(
      if clauses.is_empty() {
        "{area.label} would be paid {share} days"
      } else {
        "{area.label} {share}"
      }
    )
  }

  clauses.join(", and ")
}

// The rules for three of the cautions, in terms of the readings and not of the report's counts.
pub proof fn cautions_follow_the_readings(report: Report, minutes: [Minute], area: Neighborhood) {
  require report.is_about(minutes)

  spec split = split_minutes(minutes, area)
  spec is_anyone_ranked = minutes.size > 0
    and Neighborhood.all.any(one => 2 * split_minutes(minutes, one) >= minutes.size)
  spec found_without = minutes.count(minute => {
    minute.haze is not none and minute.readings[Int(area)].count(reading => reading is not none) < 3
  })

  claim is_among(area, thinly_ranked(report))
    == (2 * split >= minutes.size and 10 * split < 9 * minutes.size)
  claim has_doubtful_fall(report)
    == (is_anyone_ranked and 10 * minutes.count(minute => minute.has_fallen_haze()) > minutes.size)
  claim is_among(area, missed_by_haze(report))
    == (is_anyone_ranked and 10 * found_without > minutes.size)

  prove every row, standing in report.standings {
    standing.neighborhood == Neighborhood.all[row]
      and standing.buildup.count == split_minutes(minutes, Neighborhood.all[row])
      and 0 <= standing.buildup.count <= minutes.size
      and (standing.place is not none)
        == (minutes.size > 0 and 2 * standing.buildup.count >= minutes.size)
  }

  prove 0 <= report.haze.count <= minutes.size
  prove report.standings.any(standing => standing.is_ranked()) == is_anyone_ranked
  prove report.haze.count - split == found_without
  own = report.standings[Int(area)]
  prove is_among(area, thinly_ranked(report)) == thinly_ranked(report).has(own)
  prove is_among(area, missed_by_haze(report)) == missed_by_haze(report).has(own)
}

// The same for the caution about disputes, and for the count that it gives.
pub proof fn disputes_follow_the_readings(report: Report, minutes: [Minute], area: Neighborhood) {
  require report.is_about(minutes), report.has_disputes_of(minutes)

  spec is_ranked = minutes.size > 0 and 2 * split_minutes(minutes, area) >= minutes.size
  spec disputed = minutes.count(minute => {
    minute.buildup(area) is not none and is_disputed(minute.readings[Int(area)])
  })

  claim report.disputed_minutes[Int(area)] == disputed
  claim often_disputed(report).has(area) == (is_ranked and 10 * disputed > minutes.size)

  // Smoke that all of a neighborhood's sensors saw is never often dropped without a word.
  claim if is_ranked and 10 * minutes.count(minute => is_let_off(minute, area)) > minutes.size {
    often_disputed(report).has(area)
  }

  prove report.disputed_minutes[Int(area)] == disputed
  prove every row, standing in report.standings { standing.neighborhood == Neighborhood.all[row] }
  prove (report.standings[Int(area)].place is not none) == is_ranked
  prove minutes.count(minute => is_let_off(minute, area)) <= disputed
}

// Whether it's charged nothing, though all of its reporting sensors read above the haze.
spec fn is_let_off(minute: Minute, area: Neighborhood) -> Bool {
  minute.buildup(area) == some(0) and every reading in minute.readings[Int(area)] {
    if reading is some(smoke) { smoke > (minute.haze else 0) }
  }
}

spec fn split_minutes(minutes: [Minute], area: Neighborhood) -> Int {
  minutes.count(minute => minute.buildup(area) is not none)
}

spec fn is_among(area: Neighborhood, standings: [Standing]) -> Bool {
  standings.any(standing => standing.neighborhood == area)
}
