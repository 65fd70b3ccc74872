// Two exercises that follow a mistake, and that differ only in the factor that was misread.
import json { Json }
import ./cut { Cut, Lift, max_tilt }
import ./diagnosis { Factor, can_be_misread }
import ./exercise { Exercise }
import ./head { Strand }
import ./path { max_length }

pub type Pair {
  pub readonly factor: Factor,
  pub readonly first: Exercise,
  pub readonly second: Exercise,
}
  claim agree_apart_from(@factor, @first, @second) and @first.task == @second.task
  claim @first != @second

pub Pair is Json

// Whether two exercises have the same head and cut, leaving one factor aside.
pub fn agree_apart_from(factor: Factor, a: Exercise, b: Exercise) -> Bool {
  (factor == :lift or a.cut.lift == b.cut.lift)
    and (factor == :line or a.cut.tilt == b.cut.tilt)
    and (factor == :curvature or a.head == b.head)
    and (factor == :hold or a.cut.hold == b.cut.hold)
    and a.cut.guide_cm == b.cut.guide_cm
}

// Two lifts have to be this far apart, or the ends that one leaves could pass for the other's.
const lift_gap = 60

pub fn after_miss(missed: Exercise, factor: Factor) -> Pair {
  require can_be_misread(missed.cut, factor)
  claim result.factor == factor
  claim agree_apart_from(factor, missed, result.first)
  claim agree_apart_from(factor, missed, result.second)
  claim result.first.task == (if factor == :lift { missed.task } else { :sketch })

  // The first half is never the cut that was just shown.
  claim result.first.head != missed.head or result.first.cut != missed.cut

  // Nor can a pair on the lift be begun by copying that answer, unless it would pass both halves.
  spec one = result.first
  spec other = result.second
  claim if factor == :lift and one.is_passed_by(missed.solution()) {
    other.is_passed_by(missed.solution())
  }

  // Those are the only reasons for the lower lift to come first.
  claim if factor == :lift and one.cut.lift < other.cut.lift and other != missed {
    other.is_passed_by(missed.solution()) and not one.is_passed_by(missed.solution())
  }

  claim match factor {
    :lift => (one.cut.lift - other.cut.lift).abs() == 60
      and min(one.cut.lift, other.cut.lift) <= missed.cut.lift <= max(one.cut.lift, other.cut.lift)
    :line => one.cut.tilt.abs() == 30 and other.cut.tilt == -one.cut.tilt
    :curvature => one.head != :average and other.head != :average
    :hold => one.cut.hold == :parallel and other.cut.hold == :traveling
  }

  // If only the line, the head or the hold changed, the lift to choose would be the same twice. So
  // those pairs are always sketched.
  sketch = Exercise { ..missed, task: :sketch }
  (first, second) = match factor {
    :lift => lifts_around(missed)
    :line => (
      Exercise { ..sketch, cut: Cut { ..missed.cut, tilt: -max_tilt } },
      Exercise { ..sketch, cut: Cut { ..missed.cut, tilt: max_tilt } },
    )
    :curvature => (Exercise { ..sketch, head: :flat }, Exercise { ..sketch, head: :round })
    :hold => (Exercise { ..sketch, cut: Cut { ..missed.cut, hold: :parallel } }, sketch)
  }

  // The cut that was missed has only just been shown, so it never comes first. Nor does a lift that
  // its answer would pass, unless it would pass the other too.
  shown = missed.solution()
  is_repeat = first.head == missed.head and first.cut == missed.cut
  if is_repeat
      or (factor == :lift and first.is_passed_by(shown) and not second.is_passed_by(shown)) {
    return Pair { factor, first: second, second: first }
  }

  Pair { factor, first, second }
}

// A lift on each side of the one that was missed, as far as its hold allows.
fn lifts_around(missed: Exercise) -> (Exercise, Exercise) {
  hold = missed.cut.hold
  low: Lift = (missed.cut.lift - 15).clamp(hold.lowest, hold.highest - lift_gap)
  (
    Exercise { ..missed, cut: Cut { ..missed.cut, lift: low + lift_gap } },
    Exercise { ..missed, cut: Cut { ..missed.cut, lift: low } },
  )
}

// How many millimeters higher a strand's end hangs in the second half than in the first.
pub fn Pair.rise(self, strand: Strand) -> Int {
  (before, after) = (@first.target().end_height(strand), @second.target().end_height(strand))
  (before - after).round().to_int_clamped(-max_length, max_length)
}
