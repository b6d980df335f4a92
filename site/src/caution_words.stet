// Puts the cautions into words.
import ./advice { listed }
import ./cautions { Caution, cautions }
import ./days { score_of }
import ./district { Neighborhood, neighborhood_count }
import ./hour_words { words_for }
import ./report { Report }

pub fn worded_cautions(report: Report, budget: Size) -> List<Text> {
  cautions(report, budget).map(caution => worded(caution, report, budget))
}

fn worded(caution: Caution, report: Report, budget: Size) -> Text {
  named = caution.named
  match caution.kind {
    :no_minute_counts =>
      "This period has none of the hours {report.hours.text()}, so there's nothing to rank."
    :tie => "{listed(named)} are tied, and the money won't cover them all."
    :close_call => "It's a close call between {listed(named)}."
    :unranked => unranked_words(named, report)
    :thinly_ranked => thinly_ranked_words(named, report)
    :often_disputed => often_disputed_words(named, report)
    :fallen_haze => fallen_haze_words(report)
    :missed_by_haze => missed_by_haze_words(named, report)
    :seldom_paid => seldom_paid_words(named, report, budget)
  }
}

fn unranked_words(named: [Neighborhood], report: Report) -> Text {
  most = "most of {words_for(report.hours).this_period}"
  if named.size == neighborhood_count { return "Too few sensors were reporting for {most}." }
  "{listed(named)} can't be ranked: too few sensors were reporting for {most}."
}

// Those with the same Split figure share a clause, and the lowest comes first.
fn thinly_ranked_words(named: [Neighborhood], report: Report) -> Text {
  var groups = List<(Int, List<Neighborhood>)>()
  for percent in Set.of(named.filter_map(area => report.percent_split(area)).sorted()) {
    groups.push((percent, named.filter(area => report.percent_split(area) == some(percent))))
  }

  shares = clauses(
    groups,
    ((percent, group)) => {
      verb = if group.size == 1 { "is" } else { "are" }
      "{listed(group)} {verb} ranked on {percent}% of {words_for(report.hours).the_period}"
    },
    ((percent, group)) => "{listed(group)} on {percent}%",
  )
  whose = if named.size == 1 { "Its" } else { "Their" }
  "{shares}. {whose} smokiest hours may be missing."
}

fn often_disputed_words(named: [Neighborhood], report: Report) -> Text {
  counts = named.map(area => (area, report.disputed_minutes[Int(area)]))
  disputes = clauses(
    counts.sorted_by(((_, count)) => -count),
    ((area, count)) => "{area.label}'s sensors agreed on nothing in {share(count, report)}",
    ((area, count)) => "{area.label}'s in {count.with_commas()}",
  )
  figures = if named.size == 1 { "its figure" } else { "their figures" }
  "{disputes}. Such minutes count as 0, so {figures} may be too low."
}

fn fallen_haze_words(report: Report) -> Text {
  "The haze fell to 0 in {share(report.fallen_minutes, report)}, when sensors disagreed, "
    + "so the figures may be too high."
}

fn missed_by_haze_words(named: [Neighborhood], report: Report) -> Text {
  each_of = if named.size == 1 { "" } else { "each of " }
  "The haze was found without {each_of}{listed(named)} for over a tenth of "
    + "{words_for(report.hours).the_period}, so the figures may be too low."
}

fn seldom_paid_words(named: [Neighborhood], report: Report, budget: Size) -> Text {
  scores = clauses(
    named.map(area => (area, score_of(area, report.days, budget))),
    ((area, score)) => "{area.label} would be paid on only {score.paid} of {score.ranked} days",
    ((area, score)) => "{area.label} on only {score.paid} of {score.ranked}",
  )
  "Ranked day by day, {scores}."
}

// The first item is said in full and the rest in short, as in "Guur would be paid on only 3 of 7
// days, and Denj on only 2 of 8".
fn clauses<T>(items: [T], in_full: fn(T) -> Text, in_short: fn(T) -> Text) -> Text {
  var words = in_full(items[0])
  for item in items[1..] { words.add(", and {in_short(item)}") }
  words
}

// Such as "13 of 60 minutes".
fn share(minutes: Int, report: Report) -> Text {
  "{minutes.with_commas()} of {report.counted_minutes.with_noun("minute", "minutes")}"
}
