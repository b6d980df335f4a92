// Cuts a stretch of the winter into the columns that the lanes draw.
import ./calendar { Period, day, hour, period_near, winter_length }

const most_columns = 480

// From a quarter hour up, these are whole quarters, whose totals the winter has ready.
const column_widths = [1, 2, 5, 15, 30, hour, 2 * hour, 3 * hour, day]

// Columns are fixed to the clock and not to the screen, so they don't shimmer as the view moves.
// The first and the last may stick out of it.
pub data Grid { start: Int, width: Int, count: Int }
  where 1 <= width <= day
    and 0 <= count <= winter_length
    and 0 <= start <= winter_length - count * width
    and start % width == 0

pub fn Grid.new(shown: Period) -> Grid {
  claim result.start <= shown.start and shown.end <= result.start + result.count * result.width

  width = column_widths.first_where(minutes => minutes * most_columns >= shown.length())
    else panic("the widest columns cover the winter")
  first = shown.start / width
  Grid { start: first * width, width, count: shown.end.ceil_div(width) - first }
}

// The minutes of the column that has this one in it.
pub fn Grid.around(self, minute: Int) -> Period { period_near(minute - minute % @width, @width) }
