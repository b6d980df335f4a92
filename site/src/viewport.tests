import ./calendar { whole_winter }

test "a zoom keeps what's under the pointer in place" {
  zoomed = Viewport(period_near(1000, 800)).moved(0.25, 0.25, 2.0)
  expect zoomed.period() == period_near(1100, 400)
}

test "at the deepest zoom, zooming further doesn't slide the view" {
  deepest = period_near(1000, shortest_view)
  expect Viewport(deepest).moved(0.9, 0.9, 2.0).period() == deepest
}

test "a pan that's too slow to show still adds up" {
  var view = Viewport(period_near(1000, 200))
  for _ in 0..50 { view = view.moved(0.501, 0.5, 1.0) }
  expect view.period() == period_near(1010, 200)
}

test "the view stops at the ends of the winter" {
  view = Viewport(period_near(1000, 800))
  expect view.moved(0.0, 9.0, 1.0).period() == period_near(0, 800)
  expect view.moved(0.5, 0.5, 0.0).period() == whole_winter
}

test "a glide starts and ends where it should" (from: Period, to: Period) {
  expect Viewport(from).toward(Viewport(to), 0.0).period() == Viewport(from).period()
  expect Viewport(from).toward(Viewport(to), 1.0).period() == Viewport(to).period()
}

expect Viewport(period_near(1000, 10)).period() == period_near(945, 120)
expect Span.week.around(10 * day + 5).text() == "8 Dec – 14 Dec"
expect Span.month.around(winter_length - 1).text() == "30 Jan – 28 Feb"
expect stepped(Span.evening.around(0), 1).text() == "2 Dec, 18:00 – 24:00"
expect stepped(Span.evening.around(0), -1).text() == "1 Dec, 18:00 – 24:00"
expect stepped(Span.week.around(0), 1).text() == "8 Dec – 14 Dec"
