// Adds up what a ranking needs from the counted minutes. A drag does this to a whole winter at
// every step, so it takes one pass and copies nothing.
import ./calendar { Period }
import ./district { neighborhood_count }
import ./hours { Hours }
import ./minute { Minute }
import ./ranking { Average, Standing, standings_of }

pub type Tally {
  pub readonly length: Int = 0,
  pub readonly haze: Average = Average {},
  pub readonly fallen_minutes: Int = 0,
  buildups: [Average; neighborhood_count] = [Average {}; neighborhood_count],
}

// `minutes` are the winter's, from its start.
pub fn Tally.new(minutes: [Minute], period: Period, hours: Hours) -> Tally {
  require period.end <= minutes.size

  var tally = Tally {}
  for run in hours.runs(period) { tally.add(minutes[run.start..run.end]) }
  tally
}

fn Tally.add(edit self, minutes: [Minute]) {
  for minute in minutes { @count(minute) }
}

fn Tally.count(edit self, minute: Minute) {
  @length += 1
  haze = minute.haze else return
  @haze.total += haze
  @haze.count += 1
  if minute.has_fallen_haze() { @fallen_minutes += 1 }
  for row in 0..neighborhood_count {
    level = minute.levels[row] else continue
    @buildups[row].total += max(0, level - haze)
    @buildups[row].count += 1
  }
}

pub fn Tally.standings(self) -> List<Standing> { standings_of(@buildups, @length) }
