// The way that a strand would fall if it were as long as can be. A sketch is drawn over these, so
// that a line that's drawn below the uncut hair still counts.
import ./head { Head, Strand }
import ./path { Length, gravity, max_length, nearest_length }
import ./plane { Point }

pub type Lane { strand: Strand, points: List<Point> }

pub fn Lane.new(head: Head, strand: Strand) -> Lane {
  Lane { strand, points: path.lay(head, strand, max_length, gravity).points() }
}

// A place on a lane. It's `length` from the root, and `distance` from the pointer.
pub data Spot { strand: Strand, length: Length, distance: F64 }

pub fn Lane.spot_nearest(self, pointer: Point) -> Spot {
  var best = Spot { strand: @strand, length: 0, distance: F64.infinity() }, walked = 0.0
  for i in 1..@points.size {
    from = @points[i - 1]
    link = @points[i] - from
    share = ((pointer - from).dot(link) / link.length_squared()).clamp(0.0, 1.0)
    distance = (from + link * share - pointer).length()
    if distance < best.distance {
      length = nearest_length(walked + share * link.length())
      best = Spot { strand: @strand, length, distance }
    }

    walked += link.length()
  }

  best
}
