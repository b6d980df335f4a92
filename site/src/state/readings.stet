// The winter that the page is showing.
import ../calendar { Period, winter_days }
import ../district { Sensor }
import ../invent/inventor { Inventor }
import ../link { Link, Seed, most_seeds }
import ../minute { Minute }
import ../report { Report, report_on }
import ../stove { with_stove }
import ../winter { Winter }

// The winter takes a second or two to invent, so it's drawn as it comes.
const days_per_frame = 6

pub var seed: Seed = Link {}.seed
pub var winter = Winter()

// The stove of the experiment, with the reports on its period without it and with it.
pub data Stove { sensor: Sensor, before: Report, after: Report }

pub var stove: Stove? = none

// The minutes that the stove has replaced.
var unstoked = List<Minute>()

task invent_winter {
  restart on @seed

  (@winter, @stove, @unstoked) = (Winter(), none, [])
  inventor = Inventor(@seed)
  for date in 0..winter_days {
    if date % days_per_frame == 0 { _ = await Window.next_frame() }
    @winter.append(inventor.day(date))
  }
}

pub fn set_seed(chosen: Seed) { @seed = chosen }

pub fn invent_another() { @seed = @seed % most_seeds + 1 }

// Only one stove burns at a time.
pub fn light_stove(sensor: Sensor, period: Period) {
  put_out_stove()
  before = report_on(@winter, period) else return
  @unstoked = @winter.minutes[period.start..period.end]
  @winter.overwrite(period.start, with_stove(@unstoked, sensor))
  after = report_on(@winter, period) else panic("the winter still has that period")
  @stove = Stove { sensor, before, after }
}

pub fn put_out_stove() {
  lit = @stove else return
  @winter.overwrite(lit.before.period.start, @unstoked)
  (@stove, @unstoked) = (none, [])
}
