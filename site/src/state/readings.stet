// The winter that the page is showing.
import ../calendar { Period, winter_days }
import ../district { Sensor }
import ../invent/inventor { Inventor }
import ../link { Link, Seed, most_seeds }
import ../scene { Scene }

// The winter takes a second or two to invent, so it's drawn as it comes.
const days_per_frame = 6

pub var seed: Seed = Link {}.seed
pub var scene = Scene()

task invent_winter {
  restart on @seed

  @scene = Scene()
  inventor = Inventor(@seed)
  for date in 0..winter_days {
    if date % days_per_frame == 0 { _ = await Window.next_frame() }
    @scene.append(inventor.day(date))
  }
}

pub fn set_seed(chosen: Seed) { @seed = chosen }

pub fn invent_another() { @seed = @seed % most_seeds + 1 }

pub fn light_stove(sensor: Sensor, period: Period) { @scene.light_stove(sensor, period) }

pub fn put_out_stove() { @scene.put_out_stove() }
