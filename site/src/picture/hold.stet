// A section that's lifted and ready to cut, with its protractor, cutting line and scissors.
import ../rules/cut { Cut, Lift, degree_step, max_lift }
import ../rules/hair { Hair }
import ../rules/head { Head, guide, strand_count }
import ../rules/plane { Point, direction, heading_of, point }
import ./locks { Locks, Offcut }
import ./scissors { CuttingLine }
import ./svg

pub view Hold(hair: Hair, cut: Cut) {
  live trimmed = hair.trimmed(cut)

  for strand in 0..strand_count {
    <Offcut before={hair} after={@trimmed} strand={strand} pull={cut.pull()}/>
  }
  <Locks hair={@trimmed} pull={cut.pull()}/>
  <CuttingLine head={hair.head} cut={cut}/>
}

const dial_radius = 236.0

fn tick_length(degrees: Int) -> F64 {
  if degrees % 45 == 0 { 12.0 } else if degrees % 15 == 0 { 7.0 } else { 3.0 }
}

// A protractor around the guide's root, which shows the lift.
pub view Dial(head: Head, lift: Lift) {
  <g class="dial" transform={svg.placed(head.root(guide))}>
    // The lowest ticks are left out, since they'd be taken for marks on the hanging strands.
    for degrees in 15..=max_lift by degree_step {
      <line
        class.major={degrees % 45 == 0}
        transform="rotate({-degrees})"
        y1={dial_radius - tick_length(degrees)}
        y2={dial_radius}
      />
    }
    <g class="reading" transform={svg.placed(direction(F64(lift)) * dial_radius)}>
      <circle r="19"/>
      <text>"{lift}°"</text>
    </g>
  </g>
}

// The lift that points from the guide's root toward a place on the stage.
pub fn lift_toward(head: Head, at: Point) -> Lift {
  offset = at - head.root(guide)
  cut.Hold.parallel.nearest_lift(heading_of(point(max(offset.x, 0.0), offset.y)))
}
