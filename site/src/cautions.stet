// Says when the advice on a period rests on too little.
import ./advice { choose, names, tied }
import ./ranking { Standing }
import ./report { Report }

const close_margin = 3.0  // In µg/m³.

// What a planner should know before acting on the headline.
pub fn cautions(report: Report, budget: Size) -> List<Text> {
  standings = report.standings
  var found = List<Text>()
  rivals = tied(standings, budget)
  if not rivals.is_empty() {
    found.push("{names(rivals)} are tied, and the money won't cover them all.")
  }

  if close_call(standings, budget) is some(pair) {
    found.push("It's a close call between {names(pair)}.")
  }

  unranked = standings.filter(standing => standing.place is none)
  if unranked.size == standings.size {
    found.push("Too few sensors were reporting for most of this period.")
  } else if not unranked.is_empty() {
    found.push(
      "{names(unranked)} can't be ranked: too few sensors were reporting for most of this period."
    )
  }

  thin = thinly_ranked(report)
  if not thin.is_empty() {
    whose = if thin.size == 1 { "Its" } else { "Their" }
    found.push("{shares(report, thin)}. {whose} smokiest hours may be missing.")
  }

  found
}

fn is_over_a_tenth(report: Report, minutes: Int) -> Bool { 10 * minutes > report.period.length() }

// Those that are ranked on less than nine tenths of the period.
fn thinly_ranked(report: Report) -> List<Standing> {
  report.standings.filter(standing => {
    standing.place is not none
      and is_over_a_tenth(report, report.period.length() - standing.buildup.count)
  })
}

// Such as "Denj and Guur are ranked on 66% of the period, and Zakh on 80%".
fn shares(report: Report, standings: [Standing]) -> Text {
  var clauses = List<Text>()
  for percent in Set.of(standings.map(standing => report.percent_split(standing)).sorted()) {
    group = standings.filter(standing => report.percent_split(standing) == percent)
    verb = if group.size == 1 { "is" } else { "are" }
    clauses.push(
      if clauses.is_empty() {
        "{names(group)} {verb} ranked on {percent}% of the period"
      } else {
        "{names(group)} on {percent}%"
      }
    )
  }

  clauses.join(", and ")
}

// The last that's chosen and the first that isn't, if a sensor's error could have swapped them.
fn close_call(standings: [Standing], budget: Size) -> List<Standing>? {
  chosen = choose(standings, budget)
  last = try chosen.last()
  others = standings.filter(standing => standing.buildup.total > 0 and not chosen.has(standing))
  next = try others.max_by(standing => standing.ranked_buildup() else 0.0)
  if (try last.ranked_buildup()) - (try next.ranked_buildup()) >= close_margin { return none }
  [last, next]
}
