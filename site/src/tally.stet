// Adds up what a ranking needs from the counted minutes. A drag does this to a whole winter at
// every step, so it takes one pass and copies nothing.
import ./calendar { Period }
import ./district { Neighborhood, neighborhood_count }
import ./hours { Hours, all_runs_count, next_run_counts }
import ./minute { Minute }
import ./ranking { Average, Standing, average_buildups, rank, standings_of }

pub type Tally {
  pub readonly length: Int = 0,
  pub readonly haze: Average = Average {},
  pub readonly fallen_minutes: Int = 0,
  pub readonly disputed_minutes: [Int; neighborhood_count] = [0; neighborhood_count],
  buildups: [Average; neighborhood_count] = [Average {}; neighborhood_count],
}

// `minutes` are the winter's, from its start.
pub fn Tally.new(minutes: [Minute], period: Period, hours: Hours) -> Tally {
  require period.end <= minutes.size
  spec during = minutes[period.start..period.end]
  claim result.is_of(hours.counted(during, period.start))

  var tally = Tally {}
  runs = hours.runs(period)
  for done, run in runs {
    // It has added up the counted minutes as far as the end of the run before this one.
    invariant tally.is_of(hours.counted_in(during, period.start, runs, done))

    proof next_run_counts(hours, during, period.start, runs, done)
    spec before = tally
    tally.add(minutes[run.start..run.end])
    proof tallies_join(
      before,
      tally,
      hours.counted_in(during, period.start, runs, done),
      minutes[run.start..run.end],
    )
  }

  proof all_runs_count(hours, during, period.start, runs)
  tally
}

fn Tally.add(edit self, minutes: [Minute]) {
  claim @has_added(old self, minutes)

  for done, minute in minutes {
    invariant @has_added(old self, minutes[..done])

    @count(minute)
  }
}

fn Tally.count(edit self, minute: Minute) {
  claim @length == old @length + 1
  claim @haze.total == old @haze.total + (minute.haze else 0)
  claim @haze.count == old @haze.count + (if minute.haze is none { 0 } else { 1 })
  claim @fallen_minutes == old @fallen_minutes + (if minute.has_fallen_haze() { 1 } else { 0 })
  claim every row in 0..neighborhood_count {
    has_counted(@buildups[row], old @buildups[row], minute, row)
  }

  claim every row in 0..neighborhood_count {
    @disputed_minutes[row]
      == old @disputed_minutes[row]
        + (if minute.is_disputed(Neighborhood.all[row]) { 1 } else { 0 })
  }

  @length += 1
  haze = minute.haze else return
  @haze.total += haze
  @haze.count += 1
  if minute.has_fallen_haze() { @fallen_minutes += 1 }

  // This is `Minute.buildup` written out for speed, so that the haze and each level are read once.
  // The claims above hold it to the same answers.
  for row in 0..neighborhood_count {
    level = minute.levels[row] else continue
    @buildups[row].total += max(0, level - haze)
    @buildups[row].count += 1

    // Only a level of 0 can be disputed, and testing that first spares a call in most minutes.
    if level == 0 and minute.is_disputed(Neighborhood.all[row]) { @disputed_minutes[row] += 1 }
  }
}

pub fn Tally.standings(self) -> List<Standing> { standings_of(@buildups, @length) }

// Whether this is the tally of these minutes, by the plain rules.
pub spec fn Tally.is_of(self, minutes: [Minute]) -> Bool { @has_added(Tally {}, minutes) }

spec fn Tally.has_added(self, before: Tally, minutes: [Minute]) -> Bool {
  @length == before.length + minutes.size
    and @haze.total == before.haze.total + minutes.sum(minute => Int(minute.haze else 0))
    and @haze.count == before.haze.count + minutes.count(minute => minute.haze is not none)
    and @fallen_minutes == before.fallen_minutes + minutes.count(minute => minute.has_fallen_haze())
    and every area: Neighborhood {
      (was, now) = (before.buildups[Int(area)], @buildups[Int(area)])
      now.total == was.total + minutes.sum(minute => Int(minute.buildup(area) else 0))
        and now.count == was.count + minutes.count(minute => minute.buildup(area) is not none)
        and @disputed_minutes[Int(area)]
          == before.disputed_minutes[Int(area)] + minutes.count(minute => minute.is_disputed(area))
    }
}

spec fn has_counted(now: Average, was: Average, minute: Minute, row: Int) -> Bool {
  added = minute.buildup(Neighborhood.all[row]) else return now == was
  now.total == was.total + added and now.count == was.count + 1
}

proof fn tallies_join(before: Tally, after: Tally, earlier: [Minute], later: [Minute]) {
  require before.is_of(earlier), after.has_added(before, later)
  claim after.is_of(earlier + later)
}

pub proof fn tally_gives_the_ranking(tally: Tally, minutes: [Minute]) {
  require tally.is_of(minutes)
  claim identical(tally.standings(), rank(minutes))

  prove identical(tally.buildups[..], average_buildups(minutes))
}
