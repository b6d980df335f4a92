// Decides what the card says of one column of a lane.
import ./bridges { estimated_totals }
import ./calendar { Period }
import ./district { Sensor }
import ./sums { sums_of }
import ./totals { Totals }
import ./winter { Winter }

pub type Card = not_yet | silent | measured(Totals) | estimated(Totals)

pub fn card_for(winter: Winter, sensor: Sensor, column: Period) -> Card {
  // A sensor is only blamed for minutes that have come, and in which it really read nothing.
  claim if result is :silent {
    every at in column.start..column.end {
      at < winter.minutes.size and winter.minutes[at].reading(sensor) is none
    }
  }

  claim (result is :not_yet) == (column.end > winter.minutes.size)
  claim if result is :measured(totals) {
    totals.reported > 0 and totals.sums() == sums_of(winter.during(column), sensor)
  }

  if not winter.has(column) { return :not_yet }
  if estimated_totals(winter.minutes, sensor, column) is some(estimates) {
    return :estimated(estimates)
  }

  totals = winter.totals(sensor, column)
  if totals.reported == 0 { :silent } else { :measured(totals) }
}
