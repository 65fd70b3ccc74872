// Works out which misreading of a cut would account for a wrong answer. It's a best guess, since a
// little more lift and a tilted line leave much the same shape.
import json { Json }
import ./cut { Cut, Lift, Tilt, degree_step, max_lift }
import ./exercise { Answer, Exercise }
import ./hair { Ends, uncut_hem }
import ./head { Head, guide, strand_count }
import ./path { nearest_length }

pub type Factor = lift | line | curvature
pub Factor is Json

// What the apprentice seems to have pictured in place of the real cut. With `no_drape`, each strand
// drops straight down from its root, as if the skull weren't in its way.
pub type Misreading = other_lift(Lift) | other_line(Tilt) | other_head(Head) | no_drape
pub Misreading is Json

pub table factor_of(misreading: Misreading) -> Factor {
  :other_lift(_)              => :lift
  :other_line(_)              => :line
  :other_head(_) or :no_drape => :curvature
}

// `leftover` is the error that would remain if the misreading were right.
data Suspect { misreading: Misreading, leftover: Int }

// It's none if the answer passes, or if no one misreading accounts for half of the error.
pub fn diagnose(exercise: Exercise, answer: Answer) -> Misreading? {
  claim if exercise.is_passed_by(answer) { result is none }

  if exercise.is_passed_by(answer) { return none }

  (head, cut) = (exercise.head, exercise.cut_made(answer))
  expected = exercise.expected(answer)
  whole = error(exercise.outcome(answer).ends, expected)
  suspects = misreadings(head, cut).map(misreading => Suspect {
    misreading,
    leftover: error(pictured(head, cut, misreading), expected),
  })

  // Some lift comes near almost any sloping hem, so a misread line or head goes first if it
  // accounts for nine tenths of the error.
  strong = suspects.filter(it => factor_of(it.misreading) != :lift and 10 * it.leftover <= whole)
  likely = if strong.is_empty() { suspects.filter(it => 2 * it.leftover <= whole) } else { strong }
  likely.min_by(it => it.leftover)?.misreading
}

// The sum of the squares of the gaps between two sets of ends.
fn error(a: Ends, b: Ends) -> Int {
  var total = 0
  for strand in 0..strand_count { total += (a[strand] - b[strand]).pow(2) }
  total
}

fn misreadings(head: Head, cut: Cut) -> List<Misreading> {
  var found: List<Misreading> = [:no_drape]
  for other in Head.all {
    if other != head { found.push(:other_head(other)) }
  }

  // A tilt gets overlooked or read backward. A square line gives nothing to misread.
  if cut.tilt != 0 { found.extend([:other_line(0), :other_line(-cut.tilt)]) }

  for lift in 0..=max_lift by degree_step {
    if lift != cut.lift { found.push(:other_lift(lift)) }
  }

  found
}

// Where the ends would be on this head, if the misreading were right.
pub fn pictured(head: Head, cut: Cut, misreading: Misreading) -> Ends {
  match misreading {
    :other_lift(lift) => hair.after_cut(head, Cut { ..cut, lift }).ends
    :other_line(tilt) => hair.after_cut(head, Cut { ..cut, tilt }).ends
    :other_head(other) => same_shape_on(head, hair.after_cut(other, cut))
    :no_drape => without_drape(hair.after_cut(head, cut))
  }
}

// Uncut hair hangs level on every head, so taking the same amount off gives the same outline.
fn same_shape_on(head: Head, model: hair.Hair) -> Ends {
  (here, there) = (hair.uncut(head).ends, hair.uncut(model.head).ends)
  shifted(model.ends, strand => F64(here[strand] - there[strand]))
}

// Gives each strand back the length that it spends on going around the skull.
fn without_drape(real: hair.Hair) -> Ends {
  uncut = hair.uncut(real.head).ends
  shifted(real.ends, strand => F64(uncut[strand]) - (uncut_hem - real.head.root(strand).y))
}

// Moves each end by its shift, less the guide's, since the apprentice is shown where that ends.
fn shifted(ends: Ends, shift: fn(head.Strand) -> F64) -> Ends {
  hair.ends_by(strand => nearest_length(F64(ends[strand]) + shift(strand) - shift(guide)))
}
