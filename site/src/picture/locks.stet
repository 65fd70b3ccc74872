// The section's strands. Each has its own shade, so that it can be followed from held to dropped.
import ../rules/hair { Hair }
import ../rules/head { Strand, strand_count }
import ../rules/path { Path, Pull }
import ../rules/plane { Point }
import ./svg

pub view Locks(hair: Hair, pull: Pull) {
  live paths = List.filled_by(strand_count, strand => hair.path(strand, pull))

  <g class="locks">
    for strand in 1..strand_count {
      <Veil strand={strand} upper={@paths[strand - 1]} lower={@paths[strand]}/>
    }
    // Higher strands lie over lower ones.
    for strand in reverse 0..strand_count {
      <Lock strand={strand} path={@paths[strand]}/>
    }
  </g>
}

const wisps_per_gap = 7
const points_per_wisp = 24

// Fine hair that fills the gap between two strands. It's a blend of the two, and is only for looks.
view Veil(strand: Strand, upper: Path, lower: Path) {
  live edges = (evenly_along(upper), evenly_along(lower))

  <g class="veil strand-{strand}">
    for wisp in 1..=wisps_per_gap {
      share = F64(wisp) / F64(wisps_per_gap + 1)
      <polyline
        points={svg.points(
          List.filled_by(points_per_wisp, i => @edges.0[i].mix(@edges.1[i], share))
        )}
      />
    }
  </g>
}

fn evenly_along(path: Path) -> List<Point> {
  points = path.points()
  List.filled_by(points_per_wisp, i => points[i * (points.size - 1) / (points_per_wisp - 1)])
}

// Ever narrower strokes along one line give the look of fibers.
view Lock(strand: Strand, path: Path) {
  live points = svg.points(path.points())

  <g class="lock strand-{strand}">
    <polyline class="edge" points={@points}/>
    <polyline class="body" points={@points}/>
    <polyline class="fibers" points={@points}/>
    <polyline class="core" points={@points}/>
    <polyline class="ruler" points={@points}/>
    <circle class="root" cx={path.root.x} cy={path.root.y} r="3.2"/>
  </g>
}

// The hair beyond the cutting line, which is there in `before` and gone in `after`.
pub view Offcut(before: Hair, after: Hair, strand: Strand, pull: Pull) {
  <polyline
    class="offcut strand-{strand}"
    points={svg.points(before.path(strand, pull).points())}
    stroke-dasharray="0 {after.ends[strand]} 1000"
  />
}
