// Works out which misreading of a cut would account for a wrong answer. It's a best guess, since a
// little more lift and a tilted line leave much the same shape.
import json { Json }
import ./cut { Cut, Lift, Tilt, degree_step }
import ./exercise { Answer, Exercise }
import ./hair { Ends }
import ./head { Head, Strand, guide, strand_count }

pub type Factor = lift | line | curvature | hold
pub Factor is Json

// What the apprentice seems to have pictured in place of the real cut. With `no_drape`, each strand
// drops straight down from its root, as if the skull weren't in its way.
pub type Misreading =
  | other_lift(Lift)
  | other_line(Tilt)
  | other_head(Head)
  | no_drape
  | held_parallel

pub Misreading is Json

pub table factor_of(misreading: Misreading) -> Factor {
  :other_lift(_)              => :lift
  :other_line(_)              => :line
  :other_head(_) or :no_drape => :curvature
  :held_parallel              => :hold
}

pub fn can_be_misread(cut: Cut, factor: Factor) -> Bool {
  factor != (if cut.hold == :traveling { :line } else { :hold })
}

// `leftover` is the error that would remain if the misreading were right.
data Suspect { misreading: Misreading, leftover: Int }

// It's none if the answer passes, or if no one misreading accounts for half of the error.
pub fn diagnose(exercise: Exercise, answer: Answer) -> Misreading? {
  claim if exercise.is_passed_by(answer) { result is none }

  // Nobody is told of a slip that doesn't fit their answer, or goes without one when some slip
  // does.
  claim if result is some(misreading) { fits(exercise, answer, misreading) }
  claim if result is none and not exercise.is_passed_by(answer) {
    every misreading: Misreading { not fits(exercise, answer, misreading) }
  }

  // Nobody is told that they misread a line that can't tilt, or a hold that they haven't met.
  claim if result is some(misreading) { can_be_misread(exercise.cut, factor_of(misreading)) }

  if exercise.is_passed_by(answer) { return none }

  (head, cut) = (exercise.head, exercise.cut_made(answer))
  expected = exercise.expected(answer)
  whole = error(exercise.outcome(answer).ends, expected)
  suspects = misreadings(head, cut).map(misreading => Suspect {
    misreading,
    leftover: error(pictured(head, cut, misreading), expected),
  })

  likeliest(suspects, whole)?.misreading
}

// Whether the drill looks for this slip, and it would account for half of the answer's error.
spec fn fits(exercise: Exercise, answer: Answer, misreading: Misreading) -> Bool {
  (head, cut, expected) = (exercise.head, exercise.cut_made(answer), exercise.expected(answer))
  whole = error(exercise.outcome(answer).ends, expected)
  is_tried(head, cut, misreading)
    and removes(50, whole, error(pictured(head, cut, misreading), expected))
}

// Some lift comes near almost any sloping hem, so a misread line, head or hold goes first if it
// accounts for nine tenths of the error.
fn likeliest(suspects: [Suspect], whole: Int) -> Suspect? {
  require whole >= 0
  claim (result is none) == (every other in suspects { not removes(50, whole, other.leftover) })
  claim if result is some(best) { suspects.has(best) and removes(50, whole, best.leftover) }
  claim if result is some(best) {
    every other in suspects {
      if goes_first(other, whole) == goes_first(best, whole) {
        best.leftover <= other.leftover
      } else {
        goes_first(best, whole)
      }
    }
  }

  strong = suspects.filter(it => factor_of(it.misreading) != :lift and 10 * it.leftover <= whole)
  likely = if strong.is_empty() { suspects.filter(it => 2 * it.leftover <= whole) } else { strong }
  likely.min_by(it => it.leftover)
}

spec fn goes_first(suspect: Suspect, whole: Int) -> Bool {
  suspect.misreading is not :other_lift(_) and removes(90, whole, suspect.leftover)
}

spec fn removes(percent: Int, whole: Int, leftover: Int) -> Bool {
  100 * (whole - leftover) >= percent * whole
}

// The slips that the drill looks for. Each differs from what was really there.
spec fn is_tried(head: Head, cut: Cut, misreading: Misreading) -> Bool {
  match misreading {
    :other_lift(lift) => lift != cut.lift and (cut.hold == :parallel or 45 <= lift <= 135)
    :other_line(tilt) => cut.tilt != 0 and (tilt == 0 or tilt == -cut.tilt)
    :other_head(other) => other != head
    :no_drape => true
    :held_parallel => cut.hold == :traveling
  }
}

// The sum of the squares of the gaps between two sets of ends.
fn error(a: Ends, b: Ends) -> Int {
  claim result == range_list(0, strand_count).sum(strand => (a[strand] - b[strand]).pow(2))
  claim result >= 0

  var total = 0
  for strand in 0..strand_count { total += (a[strand] - b[strand]).pow(2) }
  total
}

fn misreadings(head: Head, cut: Cut) -> List<Misreading> {
  claim every misreading: Misreading { result.has(misreading) == is_tried(head, cut, misreading) }

  var found: List<Misreading> = [:no_drape]
  for at, other in Head.all {
    invariant every misreading: Misreading {
      found.has(misreading) == match misreading {
        :other_head(listed) => listed != head and Int(listed) < at
        else => misreading == :no_drape
      }
    }

    if other != head { found.push(:other_head(other)) }
  }

  // A tilt gets overlooked or read backward. A square line gives nothing to misread.
  if cut.tilt != 0 { found.extend([:other_line(0), :other_line(-cut.tilt)]) }

  if cut.hold == :traveling { found.push(:held_parallel) }

  for lift in cut.hold.lowest..=cut.hold.highest by degree_step {
    invariant every misreading: Misreading {
      found.has(misreading) == match misreading {
        :other_lift(listed) => listed != cut.lift and cut.hold.lowest <= listed < lift
        else => is_tried(head, cut, misreading)
      }
    }

    if lift != cut.lift { found.push(:other_lift(lift)) }
  }

  found
}

// Where the ends would be on this head, if the misreading were right.
pub fn pictured(head: Head, cut: Cut, misreading: Misreading) -> Ends {
  match misreading {
    :other_lift(lift) => hair.after_cut(head, Cut { ..cut, lift }).ends
    :other_line(tilt) => hair.after_cut(head, Cut { ..cut, tilt }).ends
    :held_parallel => hair.after_cut(head, Cut { ..cut, hold: :parallel }).ends
    :other_head(other) => {
      model = hair.after_cut(other, cut)
      hung_like(head, cut, strand => model.end_height(strand))
    }
    :no_drape => {
      real = hair.after_cut(head, cut)
      hung_like(head, cut, strand => head.root(strand).y + F64(real.ends[strand]))
    }
  }
}

// The ends that hang in the outline that these heights make. It's moved to meet the end of the
// guide, since the apprentice is shown where that is.
fn hung_like(head: Head, cut: Cut, height_of: fn(Strand) -> F64) -> Ends {
  shift = hair.after_cut(head, cut).end_height(guide) - height_of(guide)
  hair.ends_by(strand => hair.length_down_to(head, strand, height_of(strand) + shift))
}
