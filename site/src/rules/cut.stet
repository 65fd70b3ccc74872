// A cut, and the values that the page's controls allow for each part of one.
import json { Json }
import ./head { Head, guide }
import ./path { Pull }
import ./plane { Line }

pub const max_lift = 180
pub const max_tilt = 30
pub const degree_step = 5
pub const shortest_guide = 12
pub const longest_guide = 20

// The angle that the section is held at, in degrees up from its natural fall.
pub type Lift = Int where 0 <= it <= max_lift and it % degree_step == 0

// How far the cutting line is turned from square to the hair. A positive tilt leaves the crown
// longer and the nape shorter.
pub type Tilt = Int where -max_tilt <= it <= max_tilt and it % degree_step == 0

// The length that the guide strand is cut to, in centimeters.
pub type GuideLength = Int where shortest_guide <= it <= longest_guide

pub data Cut { lift: Lift, tilt: Tilt = 0, guide_cm: GuideLength = 15 }
pub Cut is Json

pub fn Cut.pull(self) -> Pull { Pull { lift: F64(@lift) } }

// Where the scissors go. The line crosses the held guide strand at the cut's length.
pub fn Cut.line(self, head: Head) -> Line {
  held_guide = path.lay(head, guide, @guide_cm * 10, @pull())
  Line { through: held_guide.tip(), facing: F64(@lift - @tilt) }
}

// The closest lift that the controls allow.
pub fn nearest_lift(degrees: F64) -> Lift {
  (degrees / F64(degree_step)).round().to_int_clamped(0, max_lift / degree_step) * degree_step
}
