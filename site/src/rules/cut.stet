// A cut, and the values that the page's controls allow for each part of one.
import json { Json }
import ./head { Head, guide }
import ./path { Pull }
import ./plane { Line }

pub const max_lift = 180
pub const max_tilt = 30
pub const degree_step = 5
pub const shortest_guide = 12
pub const longest_guide = 20

// The angle that the hair is held at, in degrees. Its hold says what that's measured from.
pub type Lift = Int where 0 <= it <= max_lift and it % degree_step == 0

// A parallel section is all held one way, and its lift is measured up from the natural fall. With a
// traveling guide, each strand is held with its neighbor, and lift is measured from the scalp.
pub table Hold | lowest: Lift | highest: Lift | can_tilt: Bool {
  parallel     | 0            | 180           | true
  traveling    | 45           | 135           | false
}

// The rest of the code goes by that table, so this checks it against the rule's own numbers.
claim every cut: Cut {
  cut.hold == :parallel or (45 <= cut.lift <= 135 and cut.tilt == 0)
}

pub Hold is Json

pub fn Hold.allows(self, lift: Int) -> Bool { @lowest <= lift <= @highest }

// The closest lift that the controls allow.
pub fn Hold.nearest_lift(self, degrees: F64) -> Lift {
  claim @allows(result)

  steps = (degrees / F64(degree_step)).round()
  steps.to_int_clamped(@lowest / degree_step, @highest / degree_step) * degree_step
}

pub fn Hold.pull(self, lift: Lift) -> Pull {
  Pull { lift: F64(lift), fan: if self == :traveling { 1.0 } else { 0.0 } }
}

// How far the cutting line is turned from square to the hair. A positive tilt leaves the crown
// longer and the nape shorter.
pub type Tilt = Int where -max_tilt <= it <= max_tilt and it % degree_step == 0

// The length that the guide strand is cut to, in centimeters.
pub type GuideLength = Int where shortest_guide <= it <= longest_guide

pub data Cut { lift: Lift, tilt: Tilt = 0, guide_cm: GuideLength = 15, hold: Hold = :parallel }
  where hold.allows(lift) and (hold.can_tilt or tilt == 0)

pub Cut is Json

// The nearest cut that another hold allows.
pub fn Cut.with_hold(self, hold: Hold) -> Cut {
  claim result.hold == hold and result.guide_cm == @guide_cm
  claim result.tilt == (if hold == :traveling { 0 } else { @tilt })
  claim every lift: Lift {
    if hold.allows(lift) { (result.lift - @lift).abs() <= (lift - @lift).abs() }
  }

  tilt = if hold.can_tilt { @tilt } else { 0 }
  Cut { ..self, hold, tilt, lift: @lift.clamp(hold.lowest, hold.highest) }
}

pub fn Cut.pull(self) -> Pull { @hold.pull(@lift) }

// Where the scissors go through a parallel section. The line crosses the held guide strand at the
// cut's length.
pub fn Cut.line(self, head: Head) -> Line {
  require @hold == :parallel

  held_guide = path.lay(head, guide, @guide_cm * 10, @pull())
  Line { through: held_guide.tip(), facing: F64(@lift - @tilt) }
}
