// The winter that's on show, with the stove that may be burning in it.
import ./calendar { Period }
import ./district { Sensor }
import ./hours { Hours }
import ./lone_spikes { counted_spikes_are_lone, lone_spikes_never_raise_rank, may_have_spike }
import ./minute { Minute }
import ./ranking { rank }
import ./report { Places, places_of }
import ./stove { with_stove }
import ./winter { Winter }

// The stove of the experiment, which burns through its whole period whatever hours are ranked.
pub data Stove { sensor: Sensor, period: Period }

pub data Effect { before: Places, after: Places }

pub type Scene {
  pub readonly winter: Winter,
  pub readonly stove: Stove? = none,
  unstoked: List<Minute> = [],  // The minutes that the stove has replaced.
}
  // The minutes on show have only lone spikes that those didn't have.
  claim if @stove is some(lit) {
    lit.period.end <= @winter.minutes.size
      and @unstoked.size == lit.period.end - lit.period.start
      and every at, minute in @unstoked {
        may_have_spike(minute, @winter.minutes[lit.period.start + at], lit.sensor.neighborhood)
      }
  }

// The minutes as they were invented, with no stove.
pub spec fn Scene.invented(self) -> [Minute] {
  lit = @stove else return @winter.minutes
  @winter.minutes[..lit.period.start] + @unstoked + @winter.minutes[lit.period.end..]
}

pub fn Scene.new() -> Scene {
  claim result.invented().is_empty() and result.stove is none

  Scene { winter: Winter() }
}

pub fn Scene.append(edit self, take minutes: List<Minute>) {
  claim @invented() == (old self).invented() + old minutes
  claim identical(@stove, old @stove)

  @winter.append(minutes)
}

// Only one stove burns at a time, and none is lit in a period that hasn't all come yet.
pub fn Scene.light_stove(edit self, sensor: Sensor, period: Period) {
  claim @invented() == (old self).invented()
  claim (@stove is none) == (period.end > @winter.minutes.size)
  claim if @stove is some(lit) { lit.sensor == sensor and lit.period == period }
  claim if @stove is not none {
    @winter.minutes[period.start..period.end] == with_stove(@unstoked, sensor)
  }

  @put_out_stove()
  if not @winter.has(period) { return }
  @unstoked = @winter.minutes[period.start..period.end]
  @winter.overwrite(period.start, with_stove(@unstoked, sensor))
  @stove = Stove { sensor, period }
}

pub fn Scene.put_out_stove(edit self) {
  claim @stove is none and @winter.minutes == (old self).invented()

  lit = @stove else return
  @winter.overwrite(lit.period.start, @unstoked)
  (@stove, @unstoked) = (none, [])
}

// The places of the stove's neighborhood, in these hours of its period, without it and with it.
pub fn Scene.stove_effect(self, hours: Hours) -> Effect? {
  claim (result is none) == (@stove is none)
  claim if result is some(effect) and @stove is some(lit) {
    (own, shown) = (Int(lit.sensor.neighborhood), @winter.minutes[lit.period.start..lit.period.end])
    effect.before.own == rank(hours.pick(@unstoked, lit.period))[own].place
      and effect.after.own == rank(hours.pick(shown, lit.period))[own].place
  }

  // It never says that the stove raised its neighborhood's rank, or gave it one.
  claim if result is some(effect) {
    (was, now) = (effect.before.own, effect.after.own)
    (now is none) == (was is none) and (now else 0) >= (was else 0)
  }

  lit = try @stove
  (area, period) = (lit.sensor.neighborhood, lit.period)
  before = hours.pick(@unstoked, period)
  after = hours.pick(@winter.minutes[period.start..period.end], period)
  proof counted_spikes_are_lone(
    @unstoked,
    @winter.minutes[period.start..period.end],
    area,
    hours,
    period.start,
  )
  proof lone_spikes_never_raise_rank(before, after, area)
  Effect { before: places_of(area, before), after: places_of(area, after) }
}
