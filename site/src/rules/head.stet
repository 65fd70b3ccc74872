// The three practice heads, and where the section's strands grow on them.
import json { Json }
import ./plane { Point, heading_of, point }

// The back of a skull is half a superellipse. `depth` is how far back it reaches, and the higher
// its `squareness`, the flatter it is.
pub table Head | depth: F64 | squareness: F64 {
  flat         | 74.0       | 3.2
  average      | 92.0       | 2.2
  round        | 114.0      | 1.8
}

pub Head is Json

pub const half_height = 102.0
pub const strand_count = 7

// Strands are numbered from the crown down to the nape.
pub type Strand = Int where 0 <= it < strand_count

// The middle strand is the guide, which a cut's length is measured along.
pub const guide: Strand = 3

// The roots are level from one head to the next, so that only the curve between them differs.
const root_heights = [-84.0, -62.0, -35.0, -6.0, 23.0, 50.0, 73.0]

pub fn Head.root(self, strand: Strand) -> Point { @scalp_at(root_heights[strand]) }

// The step from a strand's root to that of the next one down.
pub fn Head.step_below(self, upper: Strand) -> Point { @root(upper + 1) - @root(upper) }

// The heading that a traveling guide's lift is measured from. It runs toward the nape, along the
// straight line between a strand's root and its neighbor's on the guide's side. The guide is cut
// alone, so for that it's the scalp's own slope.
pub fn Head.baseline(self, strand: Strand) -> F64 {
  if strand == guide { return @slope_near(@root(guide)) }
  heading_of(@step_below(if strand < guide { strand } else { strand - 1 }))
}

// The point on the back of the skull at this height.
pub fn Head.scalp_at(self, y: F64) -> Point {
  height_share = (y / half_height).abs().pow(@squareness)
  point(@depth * (1.0 - height_share).pow(1.0 / @squareness), y)
}

// The heading of something that slides down the skull, beneath the given point. It's 90 on top of
// the head, 0 where the head is fullest, and negative where the head tucks in toward the neck.
pub fn Head.slope_near(self, at: Point) -> F64 {
  upward = (at.y / half_height).abs().pow(@squareness - 1.0).copysign(-at.y) / half_height
  backward = (at.x / @depth).abs().pow(@squareness - 1.0) / @depth
  upward.atan2(backward).to_degrees()
}
