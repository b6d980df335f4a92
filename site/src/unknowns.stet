// Finds what the picture can't draw, so that it's marked and not taken for clean air.
import ./advice { listed }
import ./district { Neighborhood, Sensor, all_sensors }
import ./report { Report }

// `plumes` leaves out the sensors of the neighborhoods in `buildups`, whose marks cover them.
pub data Unknowns { is_haze_unknown: Bool, buildups: List<Neighborhood>, plumes: List<Sensor> }

// Until there's a report, nothing is known.
pub fn unknowns_in(report: Report?) -> Unknowns {
  known = report
    else return Unknowns { is_haze_unknown: true, buildups: Neighborhood.all, plumes: [] }
  Unknowns {
    is_haze_unknown: known.haze.count == 0,
    buildups: Neighborhood.all.filter(area => not known.is_ranked(area)),
    plumes: all_sensors.filter(sensor => {
      known.is_ranked(sensor.neighborhood) and known.plumes[sensor.index()].count == 0
    }),
  }
}

pub fn Unknowns.sentences(self) -> List<Text> {
  var sentences = List<Text>()
  if @is_haze_unknown { sentences.push("The haze is unknown.") }
  if not @buildups.is_empty() {
    sentences.push("The buildup is unknown in {listed(@buildups)}.")
  }

  if not @plumes.is_empty() {
    sentences.push("The plumes are unknown at {@plumes.map(sensor => sensor.label()).join(", ")}.")
  }

  sentences
}
