// The winter that's on show, with the stove that may be burning in it.
import ./calendar { Period }
import ./district { Sensor }
import ./hours { all_day }
import ./lone_spikes { lone_spikes_never_raise_rank }
import ./minute { Minute }
import ./ranking { rank }
import ./report { Report, report_on }
import ./stove { with_stove }
import ./winter { Winter }

// The stove of the experiment, with the reports on its period without it and with it.
pub data Stove { sensor: Sensor, before: Report, after: Report }

pub type Scene {
  pub readonly winter: Winter,
  pub readonly stove: Stove? = none,
  unstoked: List<Minute> = [],  // The minutes that the stove has replaced.
}
  // A stove's reports rank the minutes that it replaced, and those that are on show.
  claim if @stove is some(lit) {
    period = lit.before.period
    period.end <= @winter.minutes.size
      and @unstoked.size == period.end - period.start
      and lit.before.standings == rank(@unstoked)
      and lit.after.standings == rank(@winter.minutes[period.start..period.end])
  }
  // They never say that it raised its neighborhood's rank, or gave it one.
  claim if @stove is some(lit) {
    own = Int(lit.sensor.neighborhood)
    (was, now) = (lit.before.standings[own].place, lit.after.standings[own].place)
    (now is none) == (was is none) and (now else 0) >= (was else 0)
  }

// The minutes as they were invented, with no stove.
pub spec fn Scene.invented(self) -> [Minute] {
  lit = @stove else return @winter.minutes
  @winter.minutes[..lit.before.period.start] + @unstoked + @winter.minutes[lit.before.period.end..]
}

pub fn Scene.new() -> Scene {
  claim result.invented().is_empty() and result.stove is none

  Scene { winter: Winter() }
}

pub fn Scene.append(edit self, take minutes: List<Minute>) {
  claim @invented() == (old self).invented() + old minutes
  claim identical(@stove, old @stove)

  @winter.append(minutes)
}

// Only one stove burns at a time, and none is lit in a period that hasn't all come yet.
pub fn Scene.light_stove(edit self, sensor: Sensor, period: Period) {
  claim @invented() == (old self).invented()
  claim (@stove is none) == (period.end > @winter.minutes.size)
  claim if @stove is some(lit) { lit.sensor == sensor and lit.before.period == period }
  claim if @stove is not none {
    @winter.minutes[period.start..period.end] == with_stove(@unstoked, sensor)
  }

  @put_out_stove()
  before = report_on(@winter, period, all_day) else return
  @unstoked = @winter.minutes[period.start..period.end]
  @winter.overwrite(period.start, with_stove(@unstoked, sensor))
  after = report_on(@winter, period, all_day) else panic("the winter still has that period")
  proof lone_spikes_never_raise_rank(
    @unstoked,
    @winter.minutes[period.start..period.end],
    sensor.neighborhood,
  )
  @stove = Stove { sensor, before, after }
}

pub fn Scene.put_out_stove(edit self) {
  claim @stove is none and @winter.minutes == (old self).invented()

  lit = @stove else return
  @winter.overwrite(lit.before.period.start, @unstoked)
  (@stove, @unstoked) = (none, [])
}
