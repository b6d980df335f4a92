// Hand-made minutes, for the tests of several modules.
import random
import ./agreement { Smoke }
import ./calendar { Period, period_near }
import ./district { Neighborhood, Slot }
import ./hours { all_day }
import ./minute { Minute }
import ./report { Report, report_on }
import ./winter { Winter }

// A minute in which each neighborhood's sensors all read the same, or are all silent.
pub fn even(levels: [Smoke?; 6]) -> Minute {
  Minute([
    [levels[0]; 5],
    [levels[1]; 5],
    [levels[2]; 5],
    [levels[3]; 5],
    [levels[4]; 5],
    [levels[5]; 5],
  ])
}

// The same minute, but that this neighborhood's sensors read these.
pub fn with_row(minute: Minute, area: Neighborhood, row: [Smoke?; 5]) -> Minute {
  var readings = minute.readings
  readings[Int(area)] = row
  Minute(readings)
}

// And the same for one of its sensors.
pub fn with_reading(minute: Minute, area: Neighborhood, slot: Slot, reading: Smoke?) -> Minute {
  var row = minute.readings[Int(area)]
  row[slot] = reading
  with_row(minute, area, row)
}

pub fn winter_of(take minutes: List<Minute>) -> Winter {
  var winter = Winter()
  winter.append(minutes)
  winter
}

// The report on a period that has just these minutes.
pub fn report_of(minutes: [Minute]) -> Report {
  report_on(winter_of(minutes), period_near(0, minutes.size), all_day)
    else panic("the winter has that period")
}

// What a neighborhood's sensors read in a generated period. With so few values, they often tie.
pub table Air | row: [Smoke?; 5] {
  calm        | [100, 100, 100, 100, 100]
  dark        | [300, none, none, 300, none]
  scattered   | [100, 100, 400, 700, 1000]
  smoky       | [none, 104, 104, 104, none]
  spotless    | [0, 0, 0, 0, 900]
}

pub type Short = Int where 1 <= it <= 3
pub type Spells = List<([Air; 6], Short)> where it.size <= 4
pub type Lull = Int where 0 <= it <= 30

// A few short spells and then a calm one, so that a spell is often near a tenth of the whole.
pub data Episode { spells: Spells, lull: Lull } where spells.size + lull > 0

pub fn Episode.airs(self) -> List<[Air; 6]> {
  @spells.flat_map(((airs, length)) => List.filled(length, airs))
    + List.filled(@lull, [Air.calm; 6])
}

pub fn Episode.minutes(self) -> List<Minute> {
  @airs().map(airs => Minute([
    airs[0].row,
    airs[1].row,
    airs[2].row,
    airs[3].row,
    airs[4].row,
    airs[5].row,
  ]))
}

// These are worked out from how the episode was made, and not by the page's rules.
pub fn has_haze(airs: [Air; 6]) -> Bool { airs.count(air => air != :dark) >= 4 }

pub fn Episode.split_minutes(self, area: Neighborhood) -> Int {
  @airs().count(airs => has_haze(airs) and airs[Int(area)] != :dark)
}

pub fn Episode.is_ranked(self, area: Neighborhood) -> Bool {
  2 * @split_minutes(area) >= @airs().size
}

// A period in the first three days.
pub data FewDays { start: Int, length: Int } where 0 <= start <= 1440 and 1 <= length <= 2880

pub fn FewDays.period(self) -> Period { period_near(@start, @length) }

// Minutes whose air changes at random, in spells of up to `longest` minutes.
pub fn changeable(seed: Int, length: Int, longest: Int = 90) -> List<Minute> {
  var rng = random.new(seed), minutes = List<Minute>()
  while minutes.size < length {
    var readings = even([100; 6]).readings
    for edit row in readings {
      if rng.chance(0.5) {
        row = Air.all[rng.below(Air.all.size)].row
      } else {
        row = [Smoke(100 + rng.below(50)); 5]
      }
    }

    minutes.append(List.filled(1 + rng.below(longest), Minute(readings)))
  }

  minutes[..length]
}
