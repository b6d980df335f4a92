import ./examples { even, report_of, with_reading }

test "a silent sensor's plumes are unknown, and one minute is enough to know them" {
  calm = even([100, 100, 100, 100, 100, none])
  gappy = with_reading(with_reading(calm, :denj, 0, none), :guur, 4, none)
  expect unknowns_in(report_of([gappy])).sentences()
    == ["The buildup is unknown in Bulag.", "The plumes are unknown at Denj 1, Guur 5."]
  expect unknowns_in(report_of([gappy, calm])).plumes.is_empty()
}

test "one minute is enough to know the haze, though nobody is ranked" {
  dark = even([100, 100, 100, none, none, none])
  unknowns = unknowns_in(report_of([dark, dark, even([100; 6])]))
  expect not unknowns.is_haze_unknown and unknowns.buildups == Neighborhood.all
}
