// A picture of the district during the ranked period. The haze, the dome over each neighborhood and
// the wisp over each sensor's ger are all as tall as their averages, on one scale. Whatever has no
// average is marked as unknown.
import ../district { Neighborhood, Sensor, all_sensors }
import ../report { Report }
import ../unknowns { Unknowns, unknowns_in }

const ground = 112.0
const tallest_smoke = 84.0
const neighborhood_width = 64.0

pub view Valley(report: Report?) {
  live unknowns = unknowns_in(report)
  live description = (["The district under its smoke."] + @unknowns.sentences()).join(" ")

  <svg class="valley" viewBox="0 0 400 140" role="img" aria-label={@description}>
    <Scenery has_stars={not @unknowns.is_haze_unknown}/>
    if report is some(known) { <Smoke report={known}/> }
    <Marks unknowns={@unknowns}/>
    <path
      class="snow"
      d="M0 {ground - 3.0} Q100 {ground - 7.0} 200 {ground - 3.0} T400 {ground - 4.0} V140 H0Z"
    />
    for neighborhood in Neighborhood.all {
      for slot in [1, 3, 0, 2, 4] {
        <Ger sensor={Sensor { neighborhood, slot }}/>
      }
      <text x={center_of(neighborhood)} y="133">{neighborhood.label}</text>
    }
  </svg>
}

view Scenery(has_stars: Bool) {
  <defs>
    <linearGradient id="dusk" x2="0" y2="1">
      <stop offset="0" stop-color="#0e1630"/>
      <stop offset="1" stop-color="#27345a"/>
    </linearGradient>
    <filter id="smoky" filterUnits="userSpaceOnUse" x="-20" y="0" width="440" height="140">
      <feTurbulence type="fractalNoise" baseFrequency="0.04 0.07" numOctaves="3"/>
      <feDisplacementMap in="SourceGraphic" scale="12"/>
      <feGaussianBlur stdDeviation="2.2"/>
    </filter>
    <pattern
      id="hatching"
      width="7"
      height="7"
      patternUnits="userSpaceOnUse"
      patternTransform="rotate(45)"
    >
      <path d="M3.5 0V7"/>
    </pattern>
  </defs>
  <rect width="400" height="140" fill="url(#dusk)"/>
  if has_stars {
    <path class="stars" d="M22 14h0M61 30h0M108 11h0M157 24h0M203 9h0M251 27h0M296 13h0M384 31h0"/>
    <path class="moon" d="M352 10a9 9 0 1 0 9 13a8 8 0 0 1-9-13Z"/>
  }
  <path
    class="mountains"
    d="M0 66 28 48 52 60 88 38 118 58 141 50 176 70 214 46 240 57 272 40 311 66 345 52 372 63 400 50V140H0Z"
  />
}

view Smoke(report: Report) {
  live haze = report.haze.value() else 0.0
  live buildups = report.standings.map(standing => standing.ranked_buildup() else 0.0)
  live plumes = report.plumes.map(plume => plume.value() else 0.0)
  live scale = tallest_smoke / max((@buildups + @plumes).max() else 0.0, max(@haze, 1.0))

  <g filter="url(#smoky)">
    <rect class="haze" x="-20" y={ground - @haze * @scale} width="440" height="140"/>
    for neighborhood in Neighborhood.all {
      <ellipse
        class="buildup"
        cx={center_of(neighborhood)}
        cy={ground}
        rx="33"
        ry={@buildups[Int(neighborhood)] * @scale}
      />
    }
  </g>
  for sensor in all_sensors key sensor.index() {
    <path
      class="plume"
      id="wisp-{sensor.index()}"
      d="M0 0C-3-0.3 4-0.5 1-0.72S5-0.92 4-1"
      transform="translate({x_of(sensor)} {y_of(sensor) - 9.0}) scale(1 {@plumes[sensor.index()] * @scale})"
    />
  }
}

// These have sharp edges and question marks, so that they aren't read as amounts of smoke.
view Marks(unknowns: Unknowns) {
  if unknowns.is_haze_unknown {
    <g class="unsplit" id="unknown-haze">
      <rect width="400" height="140" fill="url(#hatching)"/>
      <text x="200" y="34">"Haze unknown"</text>
    </g>
  }
  for area in unknowns.buildups {
    <g class="unsplit" id="unknown-{area.name}" transform="translate({center_of(area)} {ground})">
      <path d="M-28 0V-14a28 28 0 0 1 56 0V0"/>
      <text y="-17">"?"</text>
    </g>
  }
  for sensor in unknowns.plumes key sensor.index() {
    <g
      class="unsplit"
      id="unknown-wisp-{sensor.index()}"
      transform="translate({x_of(sensor)} {ground - 14.0})"
    >
      <circle r="4.5"/>
      <text class="small" y="2.7">"?"</text>
    </g>
  }
}

view Ger(sensor: Sensor) {
  <g transform="translate({x_of(sensor)} {y_of(sensor)})">
    <path class="felt" d="M-7 0V-4L-1.5-7.5H-0.5V-10H0.5V-7.5H1.5L7-4V0Z"/>
    <rect class="door" x="-1.2" y="-3.6" width="2.4" height="3.6"/>
  </g>
}

fn center_of(neighborhood: Neighborhood) -> F64 {
  40.0 + neighborhood_width * F64(Int(neighborhood))
}

fn x_of(sensor: Sensor) -> F64 { center_of(sensor.neighborhood) + 9.0 * F64(sensor.slot - 2) }

// The gers stand in two rows.
fn y_of(sensor: Sensor) -> F64 {
  if sensor.slot % 2 == 0 { ground + 7.0 } else { ground + 1.0 }
}
