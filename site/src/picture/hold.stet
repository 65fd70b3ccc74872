// A section that's lifted and ready to cut, with its protractor, cutting line and scissors.
import ../rules/cut { Cut, Hold, Lift, degree_step }
import ../rules/hair { Hair }
import ../rules/head { Head, guide, strand_count }
import ../rules/plane { direction }
import ./locks { Locks, Offcut }
import ./scissors { CuttingLine }
import ./svg

pub view HeldSection(hair: Hair, cut: Cut) {
  live trimmed = hair.trimmed(cut)

  for strand in 0..strand_count {
    <Offcut before={hair} after={@trimmed} strand={strand} pull={cut.pull()}/>
  }
  <Locks hair={@trimmed} pull={cut.pull()}/>
  <CuttingLine head={hair.head} cut={cut}/>
}

const dial_radius = 236.0

fn tick_length(degrees: Int) -> F64 {
  if degrees % 45 == 0 { 12.0 } else if degrees % 15 == 0 { 7.0 } else { 3.0 }
}

// The heading that the protractor reads 0° at: the natural fall, or the scalp at the guide's root.
pub fn zero_of(head: Head, hold: Hold) -> F64 {
  if hold == :traveling { head.baseline(guide) } else { 0.0 }
}

// A protractor around the guide's root, which shows the lift.
pub view Dial(head: Head, hold: Hold, lift: Lift) {
  live zero = zero_of(head, hold)

  <g class="dial" transform={svg.placed(head.root(guide))}>
    // The lowest ticks are left out, since they'd be taken for marks on the hanging strands.
    for degrees in max(hold.lowest, 15)..=hold.highest by degree_step {
      <line
        class.major={degrees % 45 == 0}
        transform="rotate({(-F64(degrees) - @zero).to_fixed(1)})"
        y1={dial_radius - tick_length(degrees)}
        y2={dial_radius}
      />
    }
    if hold == :traveling { <ScalpAngle zero={@zero} lift={lift}/> }
    <g class="reading" transform={svg.placed(direction(@zero + F64(lift)) * dial_radius)}>
      <circle r="19"/>
      <text>"{lift}°"</text>
    </g>
  </g>
}

// A line along the scalp, and the angle between that and the guide.
view ScalpAngle(zero: F64, lift: Lift) {
  live along = direction(zero)
  live out = direction(zero + F64(lift))

  <g class="scalp-angle">
    <path d="M0 0 L{svg.pair(@along * 26.0)} A26 26 0 0 0 {svg.pair(@out * 26.0)} Z"/>
    <polyline points={svg.points([@along * -48.0, @along * 48.0])}/>
  </g>
}
