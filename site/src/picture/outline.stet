// A shape that's drawn in line only, such as a target or a preview.
import ../rules/hair { Ends }
import ../rules/head { Head, strand_count }
import ../rules/path { Pull, gravity }
import ../rules/plane { Point }
import ./svg

pub fn tips(head: Head, ends: Ends, pull: Pull) -> List<Point> {
  List.filled_by(strand_count, strand => path.lay(head, strand, ends[strand], pull).tip())
}

// `kind` is a class in picture.css.
pub view Outline(
  kind: Literal,
  head: Head,
  ends: Ends,
  pull: Pull = gravity,
  shows_strands: Bool = true,
) {
  live ends_at = tips(head, ends, pull)

  <g class="outline {kind}">
    if shows_strands {
      for strand in 0..strand_count {
        <polyline
          class="thread"
          points={svg.points(path.lay(head, strand, ends[strand], pull).points())}
        />
      }
    }
    <polyline class="hem" points={svg.points(@ends_at)}/>
    for strand, tip in @ends_at key strand {
      <circle class="tip strand-{strand}" cx={tip.x} cy={tip.y} r="4"/>
    }
  </g>
}
