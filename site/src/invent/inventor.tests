import ../calendar { winter_days, winter_length }
import ../ranking { rank }

fn readings_of(seed: Int, date: Int) -> List<Readings> {
  Inventor(seed).day(date).map(minute => minute.readings)
}

test "a seed always gives the same readings, and another seed doesn't" {
  expect readings_of(7, 40).size == 1440
  expect readings_of(7, 40) == readings_of(7, 40)
  expect readings_of(7, 40) != readings_of(8, 40)
}

// The inventor knows what each neighborhood really adds, so it can mark the page's answer.
test "the ranking finds the smoke that was really added" {
  set_time_limit(2m)
  inventor = Inventor(each(1, 2, 3))
  var minutes = List<Minute>()
  for date in 0..winter_days { minutes.append(inventor.day(date)) }

  truths = Neighborhood.all.map(neighborhood => {
    var total = 0.0
    for minute in 0..winter_length { total += inventor.weather.buildup(neighborhood, minute) }
    total / F64(winter_length)
  })

  for row, standing in rank(minutes) {
    expect standing.place == some(1 + truths.count(truth => truth > truths[row]))

    // What even the cleanest neighborhoods add is taken for haze, so each figure is a little low.
    expect truths[row] - 20.0 < (standing.buildup.value() else -99.0) < truths[row]
    expect winter_length * 9 / 10 < standing.buildup.count < winter_length
  }
}
