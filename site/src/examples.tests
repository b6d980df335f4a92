// Hand-made minutes, for the tests of several modules.
import ./agreement { Smoke }
import ./calendar { period_near }
import ./minute { Minute }
import ./report { Report, report_on }
import ./winter { Winter }

// A minute in which each neighborhood's sensors all read the same, or are all silent.
pub fn even(levels: [Smoke?; 6]) -> Minute {
  Minute([
    [levels[0]; 5],
    [levels[1]; 5],
    [levels[2]; 5],
    [levels[3]; 5],
    [levels[4]; 5],
    [levels[5]; 5],
  ])
}

// The report on a period that has just these minutes.
pub fn report_of(minutes: [Minute]) -> Report {
  var winter = Winter()
  winter.append(minutes)
  report_on(winter, period_near(0, minutes.size)) else panic("the winter has that period")
}
