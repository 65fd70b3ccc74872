// The five holding angles, fanned out behind the head and colored by how each is going.
import ../rules/cut { max_lift }
import ../rules/head { Head, guide }
import ../rules/plane { direction }
import ../rules/record { Band, Record }
import ./svg

const inner = 118.0
const outer = 252.0

// A wedge reaches halfway to its neighbors, less a little to set them apart.
const half_width = 21.5

pub view Fan(record: Record) {
  <g class="fan" transform={svg.placed(Head.average.root(guide))}>
    for band in Band.all {
      standing = record.standing(band)
      <g class="wedge {standing.grade().name}">
        <path d={wedge(band)}/>
        <g transform={svg.placed(direction(middle_of(band)) * 196.0)}>
          <text class="angle" y="-8">"{band.middle}°"</text>
          <text class="score" y="14">
            if standing.tries == 0 {
              "untried"
            } else {
              "{standing.tries - standing.misses} of {standing.tries}"
            }
          </text>
        </g>
      </g>
    }
  </g>
}

fn edges_of(band: Band) -> (F64, F64) {
  (max(F64(band.middle) - half_width, 0.0), min(F64(band.middle) + half_width, F64(max_lift)))
}

fn middle_of(band: Band) -> F64 { (edges_of(band).0 + edges_of(band).1) / 2.0 }

fn wedge(band: Band) -> Text {
  (from, to) = (direction(edges_of(band).0), direction(edges_of(band).1))
  "M{svg.pair(from * outer)} A{outer} {outer} 0 0 0 {svg.pair(to * outer)}"
    + " L{svg.pair(to * inner)} A{inner} {inner} 0 0 1 {svg.pair(from * inner)} Z"
}
