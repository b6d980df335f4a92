// Hand-made minutes, for the tests of several modules.
import ./agreement { Smoke }
import ./minute { Minute }

// A minute in which each neighborhood's sensors all read the same, or are all silent.
pub fn even(levels: [Smoke?; 6]) -> Minute {
  Minute([
    [levels[0]; 5],
    [levels[1]; 5],
    [levels[2]; 5],
    [levels[3]; 5],
    [levels[4]; 5],
    [levels[5]; 5],
  ])
}
