// The side view's plane. Distances are millimeters from the middle of the skull, with x toward the
// back of the head and y toward the floor.
//
// Headings are degrees, counted as lift is: 0 points at the floor, 90 straight back and 180 at the
// ceiling.
import vectors

pub type Point = vectors.Vec2<F64>

pub fn point(x: F64, y: F64) -> Point { vectors.vec2(x, y) }

// A step of one millimeter along a heading.
pub fn direction(heading: F64) -> Point {
  point(heading.to_radians().sin(), heading.to_radians().cos())
}

pub fn heading_of(step: Point) -> F64 { step.x.atan2(step.y).to_degrees() }

// An endless straight line, whose far side lies toward the heading `facing`.
pub data Line { through: Point, facing: F64 }

// How far a point is past the line. It's negative on the near side.
pub fn Line.overshoot(self, at: Point) -> F64 { (at - @through).dot(direction(@facing)) }
