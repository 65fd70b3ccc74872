// A stage on which a press or a drag aims the hair.
import ../rules/cut { Hold, Lift }
import ../rules/head { Head, guide }
import ../rules/plane { Point, heading_of, point }
import ./hold { zero_of }
import ./stage { Stage }

pub view AimingStage(label: Str, head: Head, hold: Hold, on.aim: Lift, children: view()) {
  fn aim(at: Point) { on.aim(lift_toward(head, hold, at)) }

  <Stage label={label} head={head} is_interactive={true} on.press={aim(value)} on.drag={aim(value)}>
    children()
  </Stage>
}

// The lift that points from the guide's root toward a place on the stage.
fn lift_toward(head: Head, hold: Hold, at: Point) -> Lift {
  offset = at - head.root(guide)
  hold.nearest_lift(heading_of(point(max(offset.x, 0.0), offset.y)) - zero_of(head, hold))
}
