// Ranks the neighborhoods by the smoke that they add themselves over a period.
import ./district { Neighborhood }
import ./minute { Minute }

// A total over some minutes, which is kept whole so that averages can be compared exactly.
pub data Average { total: Int = 0, count: Int = 0 }

pub fn Average.is_above(self, other: Average) -> Bool {
  i128(@total) * other.count > i128(other.total) * @count
}

pub fn Average.leads_by_under(self, margin: Int, other: Average) -> Bool {
  i128(@total) * other.count < (other.total + i128(margin) * other.count) * @count
}

pub fn Average.value(self) -> F64? {
  if @count == 0 { none } else { F64(@total) / F64(@count) }
}

// A neighborhood's buildup, averaged over the minutes that could be split.
pub fn average_buildup(minutes: [Minute], neighborhood: Neighborhood) -> Average {
  claim result.total == minutes.sum(minute => Int(minute.buildup(neighborhood) else 0))
  claim result.count == minutes.count(minute => minute.buildup(neighborhood) is not none)

  var average = Average {}
  for minute in minutes {
    if minute.buildup(neighborhood) is some(buildup) {
      average.total += buildup
      average.count += 1
    }
  }

  average
}

pub fn average_buildups(minutes: [Minute]) -> List<Average> {
  claim result.size == Neighborhood.all.size
  claim every row, average in result { average == average_buildup(minutes, Neighborhood.all[row]) }

  Neighborhood.all.map(neighborhood => average_buildup(minutes, neighborhood))
}

// An average is only ranked if it covers at least half of the period.
pub fn is_ranked(average: Average, length: Int) -> Bool {
  average.count > 0 and 2 * i128(average.count) >= length
}

pub fn is_ahead(rival: Average, own: Average, length: Int) -> Bool {
  is_ranked(rival, length) and rival.is_above(own)
}

// The smokiest is in place 1, and a tie shares its place.
pub fn place_among(own: Average, rivals: [Average], length: Int) -> Int? {
  claim (result is none) == (own.count <= 0 or 2 * own.count < length)
  claim if result is some(place) {
    place - 1 == rivals.count(rival => {
      rival.count > 0
        and 2 * rival.count >= length
        and rival.total * own.count > own.total * rival.count
    })
  }

  if not is_ranked(own, length) { return none }
  1 + rivals.count(rival => is_ahead(rival, own, length))
}

pub data Standing { neighborhood: Neighborhood, buildup: Average, place: Int? }
  where (place else 1) >= 1

// Claims test the place itself, so that they don't share a slip in this.
pub fn Standing.is_ranked(self) -> Bool { @place is not none }

// The average buildup, unless too little of the period was split to rank it.
pub fn Standing.ranked_buildup(self) -> F64? {
  if @is_ranked() { @buildup.value() } else { none }
}

// A standing for each neighborhood, in the district's own order.
pub fn rank(minutes: [Minute]) -> List<Standing> {
  claim result.size == Neighborhood.all.size
  claim every row, standing in result {
    standing.neighborhood == Neighborhood.all[row]
      and standing.buildup == average_buildups(minutes)[row]
      and standing.place == place_among(standing.buildup, average_buildups(minutes), minutes.size)
  }

  standings_of(average_buildups(minutes), minutes.size)
}

// The same from each neighborhood's average, over a period of this length.
pub fn standings_of(averages: [Average], length: Int) -> List<Standing> {
  Neighborhood.all.map(neighborhood => {
    buildup = averages[Int(neighborhood)]
    Standing { neighborhood, buildup, place: place_among(buildup, averages, length) }
  })
}

// Of two neighborhoods that are ranked, one comes first exactly when its average is higher.
pub proof fn smokier_comes_first(all: [Average], one: Average, other: Average, length: Int) {
  require all.has(one), is_ranked(one, length), is_ranked(other, length)
  claim ((place_among(one, all, length) else 0) < (place_among(other, all, length) else 0))
    == (one.total * other.count > other.total * one.count)
}
