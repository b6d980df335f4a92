import random
import test_tabs { BrowserTab, css, open_tab, wait }
import ../calendar { day, hour, period_near }
import ../reading_back { go, open_page }
import ../slow_models { expected_tops, invented }

with test_tabs

fn measure(tab: BrowserTab, selector: Str, attribute: Str) -> F64 {
  tab.attribute(css(selector), attribute)?.to_float() else panic("that isn't a number")
}

test "the haze, the domes and the wisps are drawn to one scale, with no dome where nothing is known" {
  set_time_limit(2m)
  (tab, minutes) = (open_page(), invented())
  go(tab, "Evening")
  evening = minutes[45 * day + 18 * hour..46 * day]
  haze = F64(evening.sum(minute => Int(minute.haze else panic("the haze is known"))))
  drawn_haze = ground - measure(tab, ".valley .haze", "y")
  for neighborhood in Neighborhood.all {
    buildup = F64(evening.sum(minute => Int(minute.buildup(neighborhood) else 0)))
    dome = measure(tab, ".valley ellipse:nth-of-type({Int(neighborhood) + 1})", "ry")
    expect (dome / drawn_haze - buildup / haze).abs() < 0.001
  }

  tops = expected_tops(minutes, all_sensors[11], period_near(45 * day + 18 * hour, 6 * hour))
  (_, some(stretch)) = (tab.attribute(css("#wisp-11"), "transform") else "").cut_text("scale(1 ")
    else panic("a wisp is stretched to its height")
  wisp = stretch.replace(")", "").to_float() else panic("that isn't a number")
  expect (wisp / drawn_haze * haze / 360.0 - F64(tops[2] - tops[1])).abs() < 1.0
}

fn is_marked(tab: BrowserTab, name: Str) -> Bool { tab.count(css("#unknown-{name}.unsplit")) == 1 }

fn marked(tab: BrowserTab) -> List<Neighborhood> {
  Neighborhood.all.filter(area => is_marked(tab, area.name))
}

fn spoken(tab: BrowserTab) -> Text { tab.name_of(css(".valley")) }

test "in the blackout, the haze and all six are marked as unknown" {
  set_time_limit(2m)
  tab = open_page("/?view=61620-61740")
  expect is_marked(tab, "haze") and marked(tab) == Neighborhood.all
  expect tab.count(css(".stars")) == 0
  expect spoken(tab)
    == "The district under its smoke. The haze is unknown. "
      + "The buildup is unknown in Salkhit, Denj, Khonkhor, Zakh, Guur and Bulag."
}

test "a neighborhood that's dark is marked, and one that adds nothing isn't" {
  set_time_limit(2m)
  tab = open_page("/?view=69480-69720")
  expect marked(tab) == [:bulag] and tab.count(css(".valley .unsplit")) == 1
  expect measure(tab, ".valley ellipse:nth-of-type(1)", "ry") < 0.05
  expect spoken(tab) == "The district under its smoke. The buildup is unknown in Bulag."
}

test "everything is unknown until the winter has been invented, and then nothing is" {
  set_time_limit(2m)
  tab = open_tab("/")
  wait(100ms)
  expect is_marked(tab, "haze") and marked(tab) == Neighborhood.all
  wait(1s)
  expect tab.count(css(".valley .unsplit")) == 0 and tab.count(css(".stars")) == 1
  expect spoken(tab) == "The district under its smoke."
}

// Each view has an outage that begins or ends in it.
test "in any period, just what isn't known is marked and spoken of" {
  set_time_limit(2m)
  (seed, from) = each((1, 61440), (1, 117120), (4, 12240))
  (tab, minutes) = (open_page("/?winter={seed}&view={from}-{from + 480}"), invented(seed))
  var rng = random.new(seed)
  for _ in 0..12 {
    start = from + rng.below(360)
    end = start + 1 + rng.below(120)
    tab.type("End of the period", "{from + 480}")
    tab.type("Start of the period", "{start}")
    tab.type("End of the period", "{end}")
    (during, words) = (minutes[start..end], spoken(tab).split_text(". ").list())

    has_no_haze = during.all(minute => minute.haze is none)
    expect is_marked(tab, "haze") == has_no_haze and is_said(words, "haze", "haze") == has_no_haze
    for area in Neighborhood.all {
      is_ranked = 2 * during.count(minute => minute.buildup(area) is not none) >= during.size
      expect is_marked(tab, area.name) != is_ranked
        and is_said(words, "buildup", area.label) != is_ranked

      // An unranked neighborhood's mark covers its sensors.
      for sensor in area.sensors() {
        is_unknown = is_ranked and during.all(minute => minute.peel(sensor) is not :split(_))
        expect is_marked(tab, "wisp-{sensor.index()}") == is_unknown
        expect is_said(words, "plumes", sensor.label()) == is_unknown
      }
    }
  }
}

fn is_said(sentences: [Str], layer: Str, name: Str) -> Bool {
  sentences.any(sentence => [layer, name, "unknown"].all(word => sentence.contains(word)))
}
