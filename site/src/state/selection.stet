// The period that's been picked out on the lanes.
import ../calendar { Period }

pub var period: Period? = none

// While a drag lasts, this has the column where it began, and what was selected before.
data Sweep { anchor: Period, earlier: Period? }

var sweep: Sweep? = none

pub live is_sweeping = @sweep is not none

pub fn set(chosen: Period?) { (@period, @sweep) = (chosen, none) }

pub fn begin_sweep(anchor: Period) { @sweep = Sweep { anchor, earlier: @period } }

pub fn sweep_to(column: Period) {
  anchor = @sweep?.anchor else return
  @period = Period { start: min(anchor.start, column.start), end: max(anchor.end, column.end) }
}

pub fn finish_sweep() { @sweep = none }

// A drag that's interrupted leaves the selection as it was.
pub fn abandon_sweep() {
  if @sweep is some(sweep) { set(sweep.earlier) }
}
