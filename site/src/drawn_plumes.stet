// The proof that a reading which the lanes draw with a plume never raises its neighborhood's rank.
import ./agreement { backs, level_rests_on_its_backers }
import ./district { Neighborhood, Sensor, neighborhood_count, sensors_per_neighborhood }
import ./lower_levels {
  is_level_no_higher, is_rank_no_higher, lower_levels_never_raise_rank, wins_no_money,
}
import ./minute { Minute }

// Whether two minutes have the same readings, but for those in the area that `drawn` shows with a
// plume. In `other`, each of those sensors may report anything at all.
spec fn differs_only_in_plumes(other: Minute, drawn: Minute, area: Neighborhood) -> Bool {
  own = Int(area)
  (every row in 0..neighborhood_count { row == own or drawn.readings[row] == other.readings[row] })
    and every slot in 0..sensors_per_neighborhood {
      drawn.readings[own][slot] == other.readings[own][slot]
        or (other.readings[own][slot] is not none
          and drawn.peel(Sensor { neighborhood: area, slot }) is :split(layers)
          and layers.plume > 0)
    }
}

// Take any period, and any of one neighborhood's readings that are drawn with a plume, even several
// in a minute. Whatever those sensors had read instead, it wouldn't have been ranked any lower.
pub proof fn plumes_never_raise_rank(other: [Minute], drawn: [Minute], area: Neighborhood) {
  require other.size == drawn.size
  require every at in 0..other.size { differs_only_in_plumes(other[at], drawn[at], area) }
  claim is_rank_no_higher(other, drawn, area)
  claim wins_no_money(other, drawn, area)

  prove every at in 0..other.size { is_level_no_higher(other[at], drawn[at], area) } by {
    in_one_minute(other[at], drawn[at], area)
  }

  lower_levels_never_raise_rank(other, drawn, area)
}

proof fn in_one_minute(other: Minute, drawn: Minute, area: Neighborhood) {
  require differs_only_in_plumes(other, drawn, area)
  claim is_level_no_higher(other, drawn, area)

  own = Int(area)
  if drawn.levels[own] is some(level) and level > 0 {
    level_rests_on_its_backers(other.readings[own], drawn.readings[own], level)
  }
}

// The other way round: what the ranking charges a neighborhood in a minute is drawn as buildup,
// with no plume over it, in most of its lanes that have a reading.
pub proof fn charged_smoke_is_drawn_as_buildup(minute: Minute, area: Neighborhood) {
  require minute.buildup(area) is some(added) and added > 0

  claim 2 * range_list(0, sensors_per_neighborhood).count(slot => shows_charge(minute, area, slot))
    > minute.readings[Int(area)].count(reading => reading is not none)

  // The sensors that back the level are a majority, and they're the ones that show it.
  level = minute.levels[Int(area)] else 0
  prove every slot in 0..sensors_per_neighborhood {
    if backs(minute.readings[Int(area)][slot], level) { shows_charge(minute, area, slot) }
  }
}

spec fn shows_charge(minute: Minute, area: Neighborhood, slot: Int) -> Bool {
  0 <= slot < sensors_per_neighborhood
    and minute.peel(Sensor { neighborhood: area, slot }) is :split(layers)
    and layers.buildup >= (minute.buildup(area) else 0)
    and layers.plume == 0
}
