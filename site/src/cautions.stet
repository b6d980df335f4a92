// Says when the advice on a period rests on too little.
import ./advice { choose, names, tied }
import ./ranking { Standing }
import ./report { Report }

const close_margin = 3  // In µg/m³.

// What a planner should know before acting on the headline.
pub fn cautions(report: Report, budget: Size) -> List<Text> {
  standings = report.standings
  var found = List<Text>()
  rivals = tied(standings, budget)
  if not rivals.is_empty() {
    found.push("{names(rivals)} are tied, and the money won't cover them all.")
  }

  if close_call(standings, budget) is some(pair) {
    found.push("It's a close call between {names(pair)}.")
  }

  unranked = standings.filter(standing => standing.place is none)
  if unranked.size == standings.size {
    found.push("Too few sensors were reporting for most of this period.")
  } else if not unranked.is_empty() {
    found.push(
      "{names(unranked)} can't be ranked: too few sensors were reporting for most of this period."
    )
  }

  thin = thinly_ranked(report)
  if not thin.is_empty() {
    whose = if thin.size == 1 { "Its" } else { "Their" }
    found.push("{shares(report, thin)}. {whose} smokiest hours may be missing.")
  }

  if has_doubtful_fall(report) {
    share = "{report.fallen_minutes.with_commas()} of {report.period.length().with_noun("minute", "minutes")}"
    found.push(
      "The haze fell to 0 in {share}, when sensors disagreed, so the figures may be too high."
    )
  }

  missed = missed_by_haze(report)
  if not missed.is_empty() {
    each_of = if missed.size == 1 { "" } else { "each of " }
    found.push(
      "The haze was found without {each_of}{names(missed)} for over a tenth of the period, so the figures may be too low."
    )
  }

  found
}

fn is_over_a_tenth(report: Report, minutes: Int) -> Bool { 10 * minutes > report.period.length() }

// Those that are ranked on less than nine tenths of the period.
fn thinly_ranked(report: Report) -> List<Standing> {
  report.standings.filter(standing => {
    standing.place is not none
      and is_over_a_tenth(report, report.period.length() - standing.buildup.count)
  })
}

// The haze is only doubted if there's a figure for it to spoil.
fn spoils_figures(report: Report, minutes: Int) -> Bool {
  report.standings.any(standing => standing.place is not none) and is_over_a_tenth(report, minutes)
}

fn has_doubtful_fall(report: Report) -> Bool { spoils_figures(report, report.fallen_minutes) }

// Those that the haze was often found without. A minute that has a haze is split in every
// neighborhood that has enough sensors, so the rest of those minutes are the ones to count.
fn missed_by_haze(report: Report) -> List<Standing> {
  report.standings.filter(
    standing => spoils_figures(report, report.haze.count - standing.buildup.count)
  )
}

// Such as "Denj and Guur are ranked on 66% of the period, and Zakh on 80%".
fn shares(report: Report, standings: [Standing]) -> Text {
  var clauses = List<Text>()
  for percent in Set.of(standings.map(standing => report.percent_split(standing)).sorted()) {
    group = standings.filter(standing => report.percent_split(standing) == percent)
    verb = if group.size == 1 { "is" } else { "are" }
    clauses.push(
      if clauses.is_empty() {
        "{names(group)} {verb} ranked on {percent}% of the period"
      } else {
        "{names(group)} on {percent}%"
      }
    )
  }

  clauses.join(", and ")
}

// The last that's chosen and the next in the table, if a sensor's error could have swapped them.
fn close_call(standings: [Standing], budget: Size) -> List<Standing>? {
  chosen = choose(standings, budget)
  last = try chosen.last()
  others = standings.filter(standing => standing.place is not none and not chosen.has(standing))
  next = try others.min_by(standing => standing.place else 0)
  if not last.buildup.leads_by_under(close_margin, next.buildup) { return none }
  [last, next]
}
