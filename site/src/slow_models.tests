// Slow and plain ways to work out what the page should show, for tests to compare it with.
import ./agreement { Smoke }
import ./calendar { Period, winter_days }
import ./district { Neighborhood, Sensor }
import ./invent/inventor { Inventor }
import ./minute { Minute }

// The same minutes as the page invents, for a test to work its answers out from.
pub fn invented(seed: Int = 1) -> List<Minute> {
  inventor = Inventor(seed)
  var minutes = List<Minute>()
  for date in 0..winter_days { minutes.append(inventor.day(date)) }
  minutes
}

// The minutes of a period that a clock shows between two hours, found without the page's rules.
pub fn by_the_clock(minutes: [Minute], period: Period, from: Int, to: Int) -> List<Minute> {
  var found = List<Minute>()
  for at in period.start..period.end {
    if (at / 60 + 24 - from) % 24 <= (to + 23 - from) % 24 { found.push(minutes[at]) }
  }

  found
}

// The tops of the haze, the buildup, the plumes and the whole reading, averaged the slow way.
pub fn expected_tops(minutes: [Minute], sensor: Sensor, period: Period) -> List<Int> {
  var tops = [0, 0, 0, 0], reported = 0
  for minute in minutes[period.start..period.end] {
    reading = minute.reading(sensor) else continue
    reported += 1
    tops[3] += reading
    :split(layers) = minute.peel(sensor) else continue
    tops[0] += layers.haze
    tops[1] += layers.haze + layers.buildup
    tops[2] += reading
  }

  tops.map(total => if reported == 0 { 0 } else { (2 * total + reported) / (2 * reported) })
}

// What a neighborhood adds on average, or none if it's unranked.
pub fn expected_adds(during: [Minute], area: Neighborhood) -> F64? {
  known = during.filter_map(minute => minute.buildup(area))
  if known.is_empty() or 2 * known.size < during.size { none } else { mean(known) }
}

// The rows that the ranking should have, worked out without any of the page's sums.
pub fn expected_rows(minutes: [Minute], period: Period) -> List<Text> {
  rows_for(minutes[period.start..period.end])
}

pub fn rows_for(during: [Minute]) -> List<Text> {
  adds = Neighborhood.all.map(area => expected_adds(during, area))
  ranked = adds.filter_map(own => own)
  plains = Neighborhood.all.map(area => {
    mean(during.flat_map(minute => minute.readings[Int(area)].filter_map(reading => reading)))
  })

  in_order = Neighborhood.all.sorted_by(area => {
    if adds[Int(area)] is some(own) { place(own, ranked) } else { ranked.size + 1 }
  })

  in_order.map(area => {
    start = match adds[Int(area)] {
      some(own) => "{place(own, ranked)} {area.label} {own.to_fixed(1)}"
      none => "– {area.label} unknown"
    }

    split = during.count(minute => minute.buildup(area) is not none)
    "{start} {100 * split / during.size}% {place(plains[Int(area)], plains)}"
  })
}

fn mean(values: [Smoke]) -> F64 { F64(values.sum(value => Int(value))) / F64(values.size) }

fn place(own: F64, scores: [F64]) -> Int { 1 + scores.count(score => score > own) }
