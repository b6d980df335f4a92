import ./district { Neighborhood }
import ./examples { Episode, report_of }

// The caution that has these words, or nothing. There's never more than one of a kind.
fn caution_with(words: Str, report: Report, budget: Size = 2) -> Text {
  found = cautions(report, budget).filter(caution => caution.contains(words))
  expect found.size <= 1
  found.join("")
}

// The first percentage that follows a neighborhood's name.
fn percent_after(area: Neighborhood, caution: Str) -> Int? {
  (_, rest) = caution.cut_text(area.label)
  (try (try rest).cut('%').0.words().list().last()).to_int()
}

test "just those that are ranked on under nine tenths are named, with their shares" (
  episode: Episode,
) {
  caution = caution_with("smokiest hours", report_of(episode.minutes()))
  for area in Neighborhood.all {
    percent = 100 * episode.split_minutes(area) / episode.airs().size
    expect percent_after(area, caution) == if 50 <= percent < 90 { some(percent) } else { none }
  }

  expect caution.is_empty() or Neighborhood.all.any(area => caution.contains(area.label))
}
