// What's in one column of a lane. The plots draw it, and the card spells it out.
import ./bridges { estimated_totals }
import ./calendar { Period, period_near }
import ./district { Sensor, all_sensors }
import ./grid { Grid }
import ./layer { Layer }
import ./sums { Sums, sums_of }
import ./totals { Parts, Totals, is_mean_of }
import ./winter { Winter }

pub type State = not_yet | silent | measured | estimated

// The layers are the averages of its estimates, or else of the real readings that have come. One is
// none if nothing went into it, so the first three are if nothing was split.
//
// For speed, it's flat and keeps no totals, since a frame may make and compare some 14,000.
pub data Column {
  state: State,
  haze: Size? = none,
  buildup: Size? = none,
  plume: Size? = none,
  unsplit: Size? = none,
}

fn Column.new(state: State, totals: Totals) -> Column {
  claim result.state == state and result.is_average_of(totals.sums())

  mean = totals.mean_parts() else return Column { state }
  unsplit = if totals.declined > 0 { some(mean.unsplit) } else { none }
  if not totals.is_any_split() { return Column { state, unsplit } }
  Column { state, haze: mean.haze, buildup: mean.buildup, plume: mean.plume, unsplit }
}

pub fn Column.mean(self, layer: Layer) -> Size? {
  match layer {
    :haze => @haze
    :buildup => @buildup
    :plume => @plume
    :unsplit => @unsplit
  }
}

pub fn Column.height(self, layers: [Layer]) -> Int { layers.sum(layer => Int(@mean(layer) else 0)) }

pub fn Column.is_estimated(self) -> Bool { @state == :estimated }

// A plot has one drawing of real readings alone, and one of estimates alone.
pub type Drawing = measured | estimated

pub fn Column.height_in(self, drawing: Drawing, layers: [Layer]) -> Int {
  if @is_estimated() == (drawing == :estimated) { @height(layers) } else { 0 }
}

pub fn lane_columns(winter: Winter, sensor: Sensor, grid: Grid) -> List<Column> {
  claim result.size == grid.count
  claim every at, column in result {
    column.is_about(winter, sensor, period_near(grid.start + at * grid.width, grid.width))
  }

  List.filled_by(grid.count, at => {
    column_for(winter, sensor, grid.around(grid.start + at * grid.width))
  })
}

pub fn column_for(winter: Winter, sensor: Sensor, period: Period) -> Column {
  // A sensor is only blamed for minutes that have come, and in which it really read nothing.
  claim if result.state == :silent {
    every at in period.start..period.end {
      at < winter.minutes.size and winter.minutes[at].reading(sensor) is none
    }
  }

  claim (result.state == :not_yet) == (period.end > winter.minutes.size)
  claim if result.state == :measured { sums_of(winter.during(period), sensor).reported > 0 }
  claim result.is_about(winter, sensor, period)

  real = without_estimates(winter.totals(sensor, period), winter, period)
  if real.state == :silent and estimated_totals(winter.minutes, sensor, period) is some(estimates) {
    return Column(:estimated, estimates)
  }

  real
}

// A column of the strip, which pools the real readings of all the sensors.
pub fn district_column(winter: Winter, period: Period) -> Column {
  without_estimates(winter.pooled(all_sensors, period), winter, period)
}

fn without_estimates(totals: Totals, winter: Winter, period: Period) -> Column {
  if not winter.has(period) { return Column(:not_yet, totals) }
  Column(if totals.reported == 0 { :silent } else { :measured }, totals)
}

// Whether it's the average of its estimates if it lies in a bridged gap, and otherwise that of the
// real readings that have come.
spec fn Column.is_about(self, winter: Winter, sensor: Sensor, period: Period) -> Bool {
  real = sums_of(winter.during(period), sensor)
  match estimated_totals(winter.minutes, sensor, period) {
    some(totals) => @state == :estimated and real.reported == 0 and @is_average_of(totals.sums())
    none => @state != :estimated and @is_average_of(real)
  }
}

spec fn Column.is_average_of(self, sums: Sums) -> Bool {
  mean = Parts {
    haze: @haze else 0,
    buildup: @buildup else 0,
    plume: @plume else 0,
    unsplit: @unsplit else 0,
  }

  [@haze, @buildup, @plume].all(layer => (layer is none) == (sums.declined == sums.reported))
    and (@unsplit is none) == (sums.declined == 0)
    and if sums.reported == 0 { mean == Parts {} } else { is_mean_of(mean, sums) }
}
