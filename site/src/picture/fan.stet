// The holding angles, fanned out behind the head in a ring for each hold, and colored by how each
// is going.
import ../rules/cut { Hold }
import ../rules/head { Head, guide }
import ../rules/plane { direction }
import ../rules/record { Band, Record }
import ./svg

// A ring's inner and outer radius, and that of its labels.
table radii(hold: Hold) -> (F64, F64, F64) {
  :parallel  => (62.0, 188.0, 146.0)
  :traveling => (202.0, 282.0, 242.0)
}

// A wedge reaches halfway to its neighbors, less a little to set them apart.
const half_width = 21.5

pub view Fan(record: Record) {
  <g class="fan" transform={svg.placed(Head.average.root(guide))}>
    for band in Band.all {
      standing = record.standing(band)
      <g class="wedge {band.hold.name} {standing.grade().name}">
        <path d={wedge(band)}/>
        <g transform={svg.placed(direction(middle_of(band)) * radii(band.hold).2)}>
          <text class="angle" y="-8">"{band.middle}°"</text>
          <text class="score" y="14">
            if standing.tries == 0 {
              "untried"
            } else {
              "{standing.tries - standing.misses} of {standing.tries}"
            }
          </text>
        </g>
      </g>
    }
    <text class="ring-name" x="40" y="-204">"Parallel"</text>
    <text class="ring-name" x="222" y="-216">"Traveling"</text>
  </g>
}

fn edges_of(band: Band) -> (F64, F64) {
  (
    max(F64(band.middle) - half_width, F64(band.hold.lowest)),
    min(F64(band.middle) + half_width, F64(band.hold.highest)),
  )
}

fn middle_of(band: Band) -> F64 { (edges_of(band).0 + edges_of(band).1) / 2.0 }

fn wedge(band: Band) -> Text {
  (from, to) = (direction(edges_of(band).0), direction(edges_of(band).1))
  (inner, outer, _) = radii(band.hold)
  "M{svg.pair(from * outer)} A{outer} {outer} 0 0 0 {svg.pair(to * outer)}"
    + " L{svg.pair(to * inner)} A{inner} {inner} 0 0 1 {svg.pair(from * inner)} Z"
}
