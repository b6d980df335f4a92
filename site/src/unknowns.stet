// Finds what the picture can't draw, so that it's marked and not taken for clean air.
import ./advice { listed }
import ./district { Neighborhood, Sensor, all_sensors }
import ./minute { Minute }
import ./report { Report }

// `plumes` leaves out the sensors of the neighborhoods in `buildups`, whose marks cover them.
pub data Unknowns { is_haze_unknown: Bool, buildups: List<Neighborhood>, plumes: List<Sensor> }

// Until there's a report, nothing is known.
pub fn unknowns_in(report: Report?) -> Unknowns {
  claim every area: Neighborhood {
    result.buildups.has(area)
      == if report is some(known) { known.standings[Int(area)].place is none } else { true }
  }

  known = report
    else return Unknowns { is_haze_unknown: true, buildups: Neighborhood.all, plumes: [] }
  Unknowns {
    is_haze_unknown: known.haze.count == 0,
    buildups: known.unranked(),
    plumes: all_sensors.filter(sensor => {
      known.is_ranked(sensor.neighborhood) and known.plumes[sensor.index()].count == 0
    }),
  }
}

pub fn Unknowns.sentences(self) -> List<Text> {
  var sentences = List<Text>()
  if @is_haze_unknown { sentences.push("The haze is unknown.") }
  if not @buildups.is_empty() {
    sentences.push("The buildup is unknown in {listed(@buildups)}.")
  }

  if not @plumes.is_empty() {
    sentences.push("The plumes are unknown at {@plumes.map(sensor => sensor.label()).join(", ")}.")
  }

  sentences
}

// What's marked, in terms of the readings and not of the report's counts.
pub proof fn marks_follow_the_readings(report: Report, minutes: [Minute], area: Neighborhood) {
  require report.is_about(minutes)

  claim if unknowns_in(report) returns unknowns {
    unknowns.is_haze_unknown == minutes.all(minute => minute.haze is none)
      and unknowns.buildups.has(area)
        == (minutes.is_empty()
          or 2 * minutes.count(minute => minute.buildup(area) is not none) < minutes.size)
  }

  standing = report.standings[Int(area)]
  prove standing.buildup.count == minutes.count(minute => minute.buildup(area) is not none)
  prove (standing.place is none)
    == (minutes.is_empty() or 2 * standing.buildup.count < minutes.size)
}
