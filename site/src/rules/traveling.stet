// A cut with a traveling guide, in which each strand takes its length from the neighbor just cut.
import ./cut { Cut, Lift }
import ./head { Head, Strand, guide }
import ./path { Length }

// The guide comes first, and then the strands out to the crown, and then those out to the nape.
pub const cutting_order: List<Strand> = [3, 2, 1, 0, 4, 5, 6]

// How long a strand is cut, if it's long enough to reach.
pub fn length(head: Head, cut: Cut, strand: Strand) -> Length {
  require cut.hold == :traveling

  var total = cut.guide_cm * 10
  for upper in strand..guide { total += lead(head, upper, cut.lift) }
  for upper in guide..strand { total -= lead(head, upper, cut.lift) }
  total
}

// How many millimeters longer a strand is than the one below it, when the two are held parallel
// with their ends level. Each strand is cut to a whole millimeter before the next is measured.
fn lead(head: Head, upper: Strand, lift: Lift) -> Int {
  (head.step_below(upper).length() * F64(lift).to_radians().cos()).round().to_int()
    else panic("roots are a finite distance apart")
}
