// Cuts a stretch of the winter into the columns that the lanes draw.
import ./bridges { estimated_totals }
import ./calendar { Period, day, hour, period_near, winter_length }
import ./district { Sensor }
import ./sums { sums_of }
import ./totals { Parts, Totals, is_mean_of }
import ./winter { Winter }

const most_columns = 480

// From a quarter hour up, these are whole quarters, whose totals the winter has ready.
const column_widths = [1, 2, 5, 15, 30, hour, 2 * hour, 3 * hour, day]

// Columns are fixed to the clock and not to the screen, so they don't shimmer as the view moves.
// The first and the last may stick out of it.
pub data Grid { start: Int, width: Int, count: Int }
  where 1 <= width <= day
    and 0 <= count <= winter_length
    and 0 <= start <= winter_length - count * width
    and start % width == 0

pub fn Grid.new(shown: Period) -> Grid {
  claim result.start <= shown.start and shown.end <= result.start + result.count * result.width

  width = column_widths.first_where(minutes => minutes * most_columns >= shown.length())
    else panic("the widest columns cover the winter")
  first = shown.start / width
  Grid { start: first * width, width, count: shown.end.ceil_div(width) - first }
}

// The minutes of the column that has this one in it.
pub fn Grid.around(self, minute: Int) -> Period { period_near(minute - minute % @width, @width) }

// A sensor's average in each column, which is all zeros where it was silent.
pub fn Grid.means(self, winter: Winter, sensor: Sensor) -> List<Parts> {
  claim result.size == @count
  claim every column, mean in result {
    (from, known) = (@start + column * @width, winter.minutes.size)
    sums = sums_of(winter.minutes[min(from, known)..min(from + @width, known)], sensor)
    if sums.reported == 0 { mean == Parts {} } else { is_mean_of(mean, sums) }
  }

  List.filled_by(@count, column => {
    winter.totals(sensor, @around(@start + column * @width)).mean_parts() else Parts {}
  })
}

// The average of its estimates in each column, or none where that isn't in a bridged gap.
pub fn Grid.estimates(self, winter: Winter, sensor: Sensor) -> List<Parts?> {
  claim result.size == @count
  claim every column, mean in result {
    period = period_near(@start + column * @width, @width)
    match estimated_totals(winter.minutes, sensor, period) {
      some(totals) => mean is some(parts) and is_mean_of(parts, totals.sums())
      none => mean is none
    }
  }

  List.filled_by(@count, column => {
    estimated_totals(winter.minutes, sensor, @around(@start + column * @width))?.mean_parts()
  })
}
