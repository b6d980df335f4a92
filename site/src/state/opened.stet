// The lane that's been opened to show its layers apart.
import ../district { Sensor }

pub var sensor: Sensor? = none

pub fn set(lane: Sensor?) { @sensor = lane }

// A lane near the bottom of the window is scrolled up as it opens.
pub action toggle(lane: Sensor) {
  restart if running

  @sensor = if @sensor == some(lane) { none } else { lane }
  await next_draw()
  if @sensor is not none { Window.scroll_into_view("close-up") }
}
