import ./agreement { Smoke }
import ./calendar { period_near }
import ./caution_words { worded_cautions }
import ./days { Day }
import ./district { Neighborhood }
import ./examples { Air, Episode, Short, Spells, even, has_haze, report_of }
import ./minute { Minute }
import ./ranking { rank }

// The caution that has these words, or nothing. There's never more than one of a kind.
fn caution_with(words: Str, report: Report, budget: Size = 2) -> Text {
  found = worded_cautions(report, budget).filter(caution => caution.contains(words))
  expect found.size <= 1
  found.join("")
}

// The first percentage that follows a neighborhood's name.
fn percent_after(area: Neighborhood, caution: Str) -> Int? {
  (_, rest) = caution.cut_text(area.label)
  (try (try rest).cut('%').0.words().list().last()).to_int()
}

test "just those that are ranked on under nine tenths are named, with their shares" (
  episode: Episode,
) {
  caution = caution_with("smokiest hours", report_of(episode.minutes()))
  for area in Neighborhood.all {
    percent = 100 * episode.split_minutes(area) / episode.airs().size
    expect percent_after(area, caution) == if 50 <= percent < 90 { some(percent) } else { none }
  }

  expect caution.is_empty() or Neighborhood.all.any(area => caution.contains(area.label))
}

test "different shares go in one caution, with the smallest first" {
  minutes = [even([100, none, none, 100, 100, 100]), even([100, 100, none, 100, none, 100])]
    + List.filled(3, even([100; 6]))
  expect caution_with("smokiest hours", report_of(minutes))
    == "Khonkhor is ranked on 60% of the period, and Denj and Guur on 80%. Their smokiest hours may be missing."
}

// The first count of minutes that follows a neighborhood's name.
fn minutes_after(area: Neighborhood, caution: Str) -> Int? {
  (_, rest) = caution.cut_text(area.label)
  (try rest).words()
    .list()
    .filter_map(word => word.replace(",", "").replace(".", "").to_int())
    .first()
}

test "just the ranked that often agreed on nothing are named, with their split minutes of that" (
  episode: Episode,
) {
  caution = caution_with("agreed on nothing", report_of(episode.minutes()))
  for area in Neighborhood.all {
    count = episode.airs().count(airs => has_haze(airs) and airs[Int(area)] == :scattered)
    is_named = episode.is_ranked(area) and count > episode.airs().size / 10
    expect minutes_after(area, caution) == if is_named { some(count) } else { none }
  }

  expect caution.is_empty() or Neighborhood.all.any(area => caution.contains(area.label))
}

fn is_worth_a_caution(episode: Episode, minutes: Int) -> Bool {
  Neighborhood.all.any(area => episode.is_ranked(area)) and minutes > episode.airs().size / 10
}

test "a haze that disagreement brought to 0 is counted, and one that's really 0 isn't" (
  episode: Episode,
) {
  fallen = episode.airs().count(airs => {
    has_haze(airs)
      and airs.count(air => air == :scattered) >= 2
      and airs.count(air => air == :spotless) < 2
  })

  caution = caution_with("too high", report_of(episode.minutes()))
  if is_worth_a_caution(episode, fallen) {
    expect caution.contains(" {fallen} of {episode.airs().size} minute")
  } else {
    expect caution.is_empty()
  }
}

test "just those that the haze was often found without are named" (episode: Episode) {
  caution = caution_with("found without", report_of(episode.minutes()))
  missed = Neighborhood.all.filter(area => {
    is_worth_a_caution(
      episode,
      episode.airs().count(airs => has_haze(airs) and airs[Int(area)] == :dark),
    )
  })

  expect Neighborhood.all.filter(area => caution.contains(area.label)) == missed
  expect caution.is_empty() == missed.is_empty()
}

test "minutes without a neighborhood are counted for each one, and not together" {
  spells: Spells = [
    ([:dark, :calm, :calm, :calm, :calm, :calm], 1),
    ([:calm, :dark, :calm, :calm, :calm, :calm], 1),
  ]
  expect worded_cautions(report_of(Episode { spells, lull: 8 }.minutes()), 2).is_empty()
  expect caution_with("found without", report_of(Episode { spells, lull: 7 }.minutes()))
    == "The haze was found without each of Salkhit and Denj for over a tenth of the period, so the figures may be too low."
}

// Whether one minute of this air, in nine, is said to have brought the haze to 0.
fn is_doubted(airs: [Air; 6]) -> Bool {
  report = report_of(Episode { spells: [(airs, 1)], lull: 8 }.minutes())
  caution_with("too high", report).starts_with("The haze fell to 0 in 1 of 9 minutes")
}

test "it takes two that agree on nothing, and a haze that wouldn't have been 0 anyway" {
  expect is_doubted([:scattered, :scattered, :spotless, :calm, :calm, :calm])
  expect not is_doubted([:scattered, :spotless, :calm, :calm, :calm, :calm])
  expect not is_doubted([:scattered, :scattered, :spotless, :spotless, :calm, :calm])
}

test "the haze isn't doubted if nobody is ranked" {
  spells: Spells = [([:scattered, :scattered, :dark, :calm, :calm, :calm], 1), ([Air.dark; 6], 2)]
  expect worded_cautions(report_of(Episode { spells, lull: 0 }.minutes()), 2)
    == ["Too few sensors were reporting for most of this period."]
}

// In floating point, 4.1 - 1.1 is a little under 3.
test "a gap of exactly 3 isn't a close call" {
  minutes = [even([100, 100, 141, 111, 100, 100])] + List.filled(9, even([100; 6]))
  expect worded_cautions(report_of(minutes), 1).is_empty()
}

type Little = Int where 0 <= it <= 12
type Money = Int where 1 <= it <= 3

// Each of the first four adds its total in one minute, or is dark throughout. The haze is 100.
test "a close call is any gap of under 3 between the last one paid and the next in the table" (
  drawn: [Little?; 4],
  length: Short,
  budget: Money,
) {
  totals: List<Int?> = drawn.map(total => total.map(known => Int(known))) + [some(0), some(0)]
  report = report_of(List.filled_by(length, at => {
    var levels: [Smoke?; 6] = [none; 6]
    for row, total in totals {
      levels[row] = total.map(adds => Smoke(if at == 0 { 100 + adds } else { 100 }))
    }

    even(levels)
  }))

  ranked = Neighborhood.all
    .filter_map(area => totals[Int(area)].map(total => (area.label, total)))
    .sorted_by(row => -row.1)
  paid = ranked.count(row => row.1 > 0 and ranked.count(rival => rival.1 >= row.1) <= budget)
  is_close = ranked.size >= 4 and paid > 0 and ranked[paid - 1].1 - ranked[paid].1 < 3 * length
  expect caution_with("close call", report, budget: budget)
    == if is_close {
      "It's a close call between {ranked[paid - 1].0} and {ranked[paid].0}."
    } else {
      ""
    }
}

// The report on some days, in each of which one minute stands for all.
fn report_on_days(days: [Minute]) -> Report {
  Report {
    ..report_of(days),
    days: days.map(minute => Day { period: period_near(0, 1), standings: rank([minute]) }),
  }
}

test "all that would seldom be paid go in one caution, each with its own ranked days" {
  usual = even([100, 100, 110, 110, 100, 100])
  days = [even([100, 900, 100, 100, 800, 100]), even([100, none, 110, 110, 100, 100])]
    + List.filled(6, usual)
  expect caution_with("day by day", report_on_days(days))
    == "Ranked day by day, Denj would be paid on only 1 of 7 days, and Guur on only 1 of 8."
}

test "it takes seven ranked days, fewer than half of them paid, and money for the period" {
  (paid, unpaid, unranked) = (each(0..=5), each(1..=8), each(0, 2))
  days = List.filled(paid, even([100, 900, 110, 100, 100, 100]))
    + List.filled(unpaid, even([100, 100, 110, 100, 100, 100]))
    + List.filled(unranked, even([100, none, 110, 100, 100, 100]))
  expect caution_with("day by day", report_on_days(days), budget: 1)
    == if 0 < paid < unpaid and paid + unpaid >= 7 {
      "Ranked day by day, Denj would be paid on only {paid} of {paid + unpaid} days."
    } else {
      ""
    }
}
