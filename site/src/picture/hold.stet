// A section that's lifted and ready to cut, with its protractor, cutting line and scissors.
import ../rules/cut { Cut, Lift, degree_step, max_lift }
import ../rules/hair { Hair }
import ../rules/head { Head, Strand, guide, strand_count }
import ../rules/path { max_length }
import ../rules/plane { Point, direction, heading_of, point }
import ./locks { Locks, Offcut }
import ./svg

pub view Hold(hair: Hair, cut: Cut) {
  live trimmed = hair.trimmed(cut)

  for strand in 0..strand_count {
    <Offcut before={hair} after={@trimmed} strand={strand} pull={cut.pull()}/>
  }
  <Locks hair={@trimmed} pull={cut.pull()}/>
  <CuttingLine head={hair.head} cut={cut}/>
}

// `closed` is how much of the line the scissors have cut, from 0 at the crown to 1 at the nape.
pub view CuttingLine(head: Head, cut: Cut, closed: F64 = 0.0) {
  live span = line_span(head, cut)
  live blade_angle = 11.0 + 8.0 * (closed * 25.0).cos()

  <g class="cutting">
    <polyline class="cutting-line" points={svg.points([@span.0, @span.1])}/>
    <g transform={svg.placed(@span.0.mix(@span.1, closed), heading_of(@span.1 - @span.0))}>
      <Blade angle={@blade_angle} side={1}/>
      <Blade angle={@blade_angle} side={-1}/>
      <circle class="screw" cx="-14" r="1.6"/>
    </g>
  </g>
}

view Blade(angle: F64, side: Int) {
  <g transform="translate(-14 0) scale(1 {side}) rotate({angle})">
    <path class="blade" d="M27 0 Q10 5-2 3 L-15-2 L-14-4 L0-1 Z"/>
    <circle class="finger-ring" cx="-20" cy="-4" r="5.5"/>
  </g>
}

// The part of the line that's drawn: from just before the crown's strand to just past the nape's.
fn line_span(head: Head, cut: Cut) -> (Point, Point) {
  along = direction(cut.line(head).facing + 90.0)
  (crossing(head, cut, 0) + along * 22.0, crossing(head, cut, strand_count - 1) - along * 14.0)
}

// Where a held strand would cross the line, if it were long enough.
fn crossing(head: Head, cut: Cut, strand: Strand) -> Point {
  line = cut.line(head)
  points = path.lay(head, strand, max_length, cut.pull()).points()
  near = points.min_by(at => line.overshoot(at).abs()) else line.through
  near - direction(line.facing) * line.overshoot(near)
}

const dial_radius = 236.0

fn tick_length(degrees: Int) -> F64 {
  if degrees % 45 == 0 { 12.0 } else if degrees % 15 == 0 { 7.0 } else { 3.0 }
}

// A protractor around the guide's root, which shows the lift.
pub view Dial(head: Head, lift: Lift) {
  <g class="dial" transform={svg.placed(head.root(guide))}>
    // The lowest ticks are left out, since they'd be taken for marks on the hanging strands.
    for degrees in 15..=max_lift by degree_step {
      <line
        class.major={degrees % 45 == 0}
        transform="rotate({-degrees})"
        y1={dial_radius - tick_length(degrees)}
        y2={dial_radius}
      />
    }
    <g class="reading" transform={svg.placed(direction(F64(lift)) * dial_radius)}>
      <circle r="19"/>
      <text>"{lift}°"</text>
    </g>
  </g>
}

// The lift that points from the guide's root toward a place on the stage.
pub fn lift_toward(head: Head, at: Point) -> Lift {
  offset = at - head.root(guide)
  cut.nearest_lift(heading_of(point(max(offset.x, 0.0), offset.y)))
}
