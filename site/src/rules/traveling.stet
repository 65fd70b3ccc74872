// A cut with a traveling guide, in which each strand takes its length from the neighbor just cut.
import ./cut { Cut, Lift }
import ./head { Head, Strand, guide }
import ./path { Length, nearest_length }

// The guide comes first, and then the strands out to the crown, and then those out to the nape.
pub const cutting_order: List<Strand> = [3, 2, 1, 0, 4, 5, 6]

// How long a strand is cut, if it's long enough to reach. Each strand on the way to it is cut to a
// whole millimeter before the next is measured.
pub fn length(head: Head, cut: Cut, strand: Strand) -> Length {
  require cut.hold == :traveling
  claim if cut.lift == 90 { result == cut.guide_cm * 10 }

  var last: Length = cut.guide_cm * 10
  for upper in reverse strand..guide {
    invariant cut.lift != 90 or last == cut.guide_cm * 10

    last = nearest_length(F64(last) + lead(head, upper, cut.lift))
  }

  for upper in guide..strand {
    invariant cut.lift != 90 or last == cut.guide_cm * 10

    last = nearest_length(F64(last) - lead(head, upper, cut.lift))
  }

  last
}

// How many millimeters longer a strand is than the one below it, when the two are held parallel
// with their ends level.
fn lead(head: Head, upper: Strand, lift: Lift) -> F64 {
  // In floating point, the cosine of a right angle is only nearly zero.
  if lift == 90 { return 0.0 }
  head.step_below(upper).length() * F64(lift).to_radians().cos()
}
