// The scissors, the lines that they follow, and how they keep clear of the head.
import ../rules/cut { Cut }
import ../rules/head { Head, Strand, guide, strand_count }
import ../rules/path { max_length }
import ../rules/plane { Point, direction, heading_of, point }
import ../rules/traveling
import ./mannequin
import ./svg

// `closed` is how much of the cut has been made, from 0 to 1. It's none while the scissors wait.
pub view CuttingLine(head: Head, cut: Cut, closed: F64? = none) {
  live lines = lines_of(head, cut)
  live tracks = @lines.map(line => track_along(head, line))
  live is_resting = closed is none and cut.hold == :traveling
  live pose = if @is_resting { rest_by(@lines[0]) } else { pose_at(@tracks, closed else 0.0) }
  live blade_angle = 11.0 + 8.0 * ((closed else 0.0) * 25.0).cos()

  <g class="cutting {cut.hold.name}">
    for turn, line in @lines key turn {
      <polyline class="cutting-line" points={svg.points([line.from, line.to])}/>
    }
    <g class="scissors" transform={svg.placed(@pose.0, @pose.1)}>
      <Blade angle={@blade_angle} side={1}/>
      <Blade angle={@blade_angle} side={-1}/>
      <circle class="screw" cx="-14" r="1.6"/>
    </g>
  </g>
}

view Blade(angle: F64, side: Int) {
  <g transform="translate(-14 0) scale(1 {side}) rotate({angle})">
    <path class="blade" d="M27 0 Q10 5-2 3 L-15-2 L-14-4 L0-1 Z"/>
    <circle class="finger-ring" cx="-20" cy="-4" r="5.5"/>
  </g>
}

// The strands, in the order that the scissors come to them.
pub fn visits(head: Head, cut: Cut) -> List<Strand> {
  if cut.hold == :traveling { return traveling.cutting_order }
  downward: List<Strand> = List.filled_by(strand_count, strand => strand)
  if has_room(head, line_span(head, cut)) { downward } else { downward.reversed() }
}

data Span { from: Point, to: Point }

fn Span.at(self, share: F64) -> Point { @from.mix(@to, share) }

fn Span.heading(self) -> F64 { heading_of(@to - @from) }

// A parallel section is cut on one line. A traveling guide has one for each strand, in its turn.
fn lines_of(head: Head, cut: Cut) -> List<Span> {
  match cut.hold {
    :parallel => [line_span(head, cut)]
    :traveling => traveling.cutting_order.map(strand => snip_span(head, cut, strand))
  }
}

// Where the scissors are, and their heading. Each track takes the same share of the time.
fn pose_at(tracks: [Span], closed: F64) -> (Point, F64) {
  done = closed * F64(tracks.size)
  turn = done.floor().to_int_clamped(0, tracks.size - 1)
  (tracks[turn].at(done - F64(turn)), tracks[turn].heading())
}

// At the start of the guide's mark, the handles would lie on the next one. So the scissors wait
// beyond the ends, and far enough back to miss the protractor's reading.
fn rest_by(mark: Span) -> (Point, F64) {
  heading = mark.heading()
  (mark.from + direction(heading + 90.0) * 22.0 - direction(heading) * 20.0, heading)
}

// A short line that's square across one held strand, at the length that it's cut to. It runs away
// from the guide, as the work does.
fn snip_span(head: Head, cut: Cut, strand: Strand) -> Span {
  heading = head.baseline(strand) + F64(cut.lift)
  end = head.root(strand) + direction(heading) * F64(traveling.length(head, cut, strand))
  across = direction(heading + 90.0) * (if strand < guide { -15.0 } else { 15.0 })
  Span { from: end + across, to: end - across }
}

// The part of a parallel cut's line that's drawn: from just before the crown's strand to just past
// the nape's.
fn line_span(head: Head, cut: Cut) -> Span {
  along = direction(cut.line(head).facing + 90.0)
  Span {
    from: crossing(head, cut, 0) + along * 22.0,
    to: crossing(head, cut, strand_count - 1) - along * 14.0,
  }
}

// Where a held strand would cross the line, if it were long enough.
fn crossing(head: Head, cut: Cut, strand: Strand) -> Point {
  line = cut.line(head)
  points = path.lay(head, strand, max_length, cut.pull()).points()
  near = points.min_by(at => line.overshoot(at).abs()) else line.through
  near - direction(line.facing) * line.overshoot(near)
}

// The scissors start at the crown, or at the nape if the head is in the way of their handles. They
// stop early if their points would run into it.
fn track_along(head: Head, line: Span) -> Span {
  var track = if has_room(head, line) { line } else { Span { from: line.to, to: line.from } }
  heading = track.heading()
  while touch_head(head, track.to, heading) { track.to = track.to - direction(heading) }
  track
}

fn has_room(head: Head, line: Span) -> Bool { not touch_head(head, line.from, line.heading()) }

// One side of the room that the scissors take up as they open and close, from points to handles.
const silhouette = [
  point(14.0, 0.0), point(12.5, 10.0), point(-4.0, 8.0), point(-27.0, 17.0), point(-34.0, 18.0),
  point(-40.0, 13.0), point(-42.0, 5.0),
]

fn touch_head(head: Head, at: Point, heading: F64) -> Bool {
  (ahead, aside) = (direction(heading), direction(heading + 90.0))
  silhouette.any(edge => {
    [edge.y, -edge.y].any(out => mannequin.covers(head, at + ahead * edge.x + aside * out))
  })
}
