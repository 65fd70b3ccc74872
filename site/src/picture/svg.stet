// Points, as SVG's attributes spell them.
import ../rules/plane { Point }

pub fn pair(at: Point) -> Text { "{at.x.to_fixed(2)},{at.y.to_fixed(2)}" }

pub fn points(all: [Point]) -> Text { all.map(pair).join(" ") }

// Moves a drawing to a point, and turns it so that its x axis lies along a heading.
pub fn placed(at: Point, heading: F64 = 90.0) -> Text {
  "translate({pair(at)}) rotate({(90.0 - heading).to_fixed(1)})"
}
