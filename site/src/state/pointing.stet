// Where the mouse is on the lanes.
import ../grid { Grid }
import ../district { Sensor }
import ../viewport { minute_at }
import ./timeline

pub var sensor: Sensor? = none

// This is kept as a place on the screen, so that the column follows when the lanes move under it.
pub var across: F64? = none

// The same place in the window's pixels, for the card.
pub var in_window = (0.0, 0.0)

// The minutes of the column that's pointed at.
pub live period = @across.map(at => Grid(timeline.drawn).around(minute_at(timeline.drawn, at)))

pub fn enter(lane: Sensor?) { @sensor = lane }

pub fn move_to(at: F64, x: F64, y: F64) { (@across, @in_window) = (some(at), (x, y)) }

pub fn leave() { @across = none }
