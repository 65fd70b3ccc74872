// Marks the stretch of each strand between where it ends and where it was expected to.
import ../rules/hair { Ends, Hair }
import ../rules/head { strand_count }
import ../rules/path { Pull }
import ./outline { Outline }
import ./svg

pub view Gaps(hair: Hair, expected: Ends, tolerance: Int, pull: Pull) {
  for strand in 0..strand_count {
    (near, far) =
      (min(hair.ends[strand], expected[strand]), max(hair.ends[strand], expected[strand]))
    if far - near <= tolerance { continue }
    points = svg.points(path.lay(hair.head, strand, far, pull).points())
    <g stroke-dasharray="0 {near} 1000">
      <polyline class="gap-halo" points={points}/>
      <polyline class="gap" points={points}/>
    </g>
  }
  <Outline kind="expected" head={hair.head} ends={expected} pull={pull} shows_strands={false}/>
}
