import ./agreement { Smoke }
import ./caution_words { worded_cautions }
import ./examples { even, report_of }

fn advice(levels: [Smoke?; 6], budget: Size) -> Text {
  report = report_of([even(levels)])
  ([headline(report.standings, budget)] + worded_cautions(report, budget)).join(" ")
}

expect advice([100, 200, 400, 100, 300, 150], 1) == "Insulate Khonkhor."
expect advice([100, 200, 400, 100, 300, 150], 3) == "Insulate Khonkhor, Guur and Denj."

test "no money goes to a neighborhood that adds nothing" {
  expect advice([100, 100, 400, 100, 100, 100], 3) == "Insulate Khonkhor."
  expect advice([100, 100, 100, 100, 100, 100], 3) == "No neighborhood stands out."
}

test "a tie is never broken by the order of the list" {
  expect advice([100, 300, 400, 100, 300, 100], 2)
    == "Insulate Khonkhor. Denj and Guur are tied, and the money won't cover them all."
  expect advice([100, 300, 400, 100, 300, 100], 3) == "Insulate Khonkhor, Denj and Guur."
  expect advice([100, 300, 100, 100, 300, 100], 1).starts_with("It's a tie. Denj and Guur")
}

test "money that can't cover a tie doesn't skip to a cleaner neighborhood" {
  expect advice([100, 300, 300, 100, 300, 200], 2)
    == "It's a tie. Denj, Khonkhor and Guur are tied, and the money won't cover them all."
}

test "the advice says who was left out" {
  expect advice([100, 200, none, 100, 300, 150], 1)
    == "Insulate Guur. Khonkhor can't be ranked: too few sensors were reporting for most of this period. "
      + "The haze was found without Khonkhor for over a tenth of the period, so the figures may be too low."
  expect advice([100, 200, none, none, none, 150], 1)
    == "Nobody can be ranked. Too few sensors were reporting for most of this period."
}

test "a close call is only mentioned where it decides who's paid" {
  expect advice([100, 200, 400, 100, 202, 100], 2)
    == "Insulate Khonkhor and Guur. It's a close call between Guur and Denj."
  expect advice([100, 200, 400, 100, 203, 100], 2) == "Insulate Khonkhor and Guur."
  expect advice([100, 200, 400, 100, 202, 100], 1) == "Insulate Khonkhor."
}
