// What moving a handle does to the ranked period.
import ./calendar { Period, winter_length }
import ./grid { Grid }

// A period with its start moved. If that would leave nothing, it keeps what's in its last column.
pub fn move_start(grid: Grid, period: Period, to: Int) -> Period {
  require to >= 0
  claim result.end == period.end
  claim if to < period.end { result.start == to } else { result.start >= period.start }

  start = if to < period.end { to } else { max(period.start, grid.around(period.end - 1).start) }
  Period { start, end: period.end }
}

// The same for its end.
pub fn move_end(grid: Grid, period: Period, to: Int) -> Period {
  require to <= winter_length
  claim result.start == period.start
  claim if to > period.start { result.end == to } else { result.end <= period.end }

  end = if to > period.start { to } else { min(period.end, grid.around(period.start).end) }
  Period { start: period.start, end }
}
