// The lane that's been opened to show its layers apart.
import ../district { Sensor }

pub var sensor: Sensor? = none

pub fn set(lane: Sensor?) { @sensor = lane }

pub fn toggle(lane: Sensor) {
  @sensor = if @sensor == some(lane) { none } else { lane }
}
