import ./examples { even, report_of }
import ./minute { Minute }

test "a silent sensor's plumes are unknown, and one minute is enough to know them" {
  calm = even([100, 100, 100, 100, 100, none])
  var readings = calm.readings
  (readings[1][0], readings[4][4]) = (none, none)
  expect unknowns_in(report_of([Minute(readings)])).sentences()
    == ["The buildup is unknown in Bulag.", "The plumes are unknown at Denj 1, Guur 5."]
  expect unknowns_in(report_of([Minute(readings), calm])).plumes.is_empty()
}

test "one minute is enough to know the haze, though nobody is ranked" {
  dark = even([100, 100, 100, none, none, none])
  unknowns = unknowns_in(report_of([dark, dark, even([100; 6])]))
  expect not unknowns.is_haze_unknown and unknowns.buildups == Neighborhood.all
}
