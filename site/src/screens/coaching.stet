// What the page says about an attempt.
import ../rules/cut { Cut, Hold, Lift }
import ../rules/diagnosis { Misreading }
import ../rules/exercise { Answer, Exercise, widest_gap }
import ../rules/hair { Hair, after_cut, uncut }
import ../rules/head { Head, strand_count }
import ../rules/record { Attempt, Verdict, band_of }
import ./words { centimeters }

const nape = strand_count - 1

pub table headline(verdict: Verdict) -> Str {
  :passed                  => "That's where it falls"
  :misread(:other_lift(_)) => "Look again at the lift"
  :misread(:other_line(_)) => "Look again at the line"
  :misread(:held_parallel) => "Look again at the hold"
  :misread(_)              => "Look again at the head"
  :unexplained             => "Not quite"
}

pub fn explanation(attempt: Attempt) -> Text {
  exercise = attempt.exercise
  cause = match attempt.verdict {
    :passed => return "{pass_summary(attempt)} {takeaway(exercise)}"
    :misread(misreading) => misreading_text(attempt, misreading)
    :unexplained => "No one slip accounts for this. {how_to_measure(exercise.cut.hold)}, "
      + "and then lay that length along its fall."
  }

  if attempt.answer is :lifted(lift) {
    "{lifts_compared(lift, exercise.cut)} {cause}"
  } else {
    cause
  }
}

table how_to_measure(hold: Hold) -> Str {
  :parallel  => "Follow each strand from its root to the line"
  :traveling => "Follow each strand from its root to its own red mark"
}

// Each angle's lesson is about a square line.
fn takeaway(exercise: Exercise) -> Text {
  cut = exercise.cut
  if cut.tilt != 0 { return tilt_effect(exercise.head, cut) }

  // The 90° lessons are about every strand, so a nape that's left as it was is an exception.
  band = band_of(cut)
  if band.middle == 90 and exercise.target().ends[nape] == uncut(exercise.head).ends[nape] {
    "{words.lesson(band)} At {cut.lift}°, the nape is too short to be cut."
  } else {
    words.lesson(band)
  }
}

fn pass_summary(attempt: Attempt) -> Text {
  exercise = attempt.exercise
  gap = widest_gap(exercise.outcome(attempt.answer).ends, exercise.expected(attempt.answer))
  match attempt.answer {
    :lifted(lift) if lift == exercise.cut.lift => "{lift}° is the very lift that made the picture."
    :lifted(lift) => lifts_compared(lift, exercise.cut)
      + " Every end lands within {centimeters(gap)}, so yours passes too."
    :sketched(_) if gap == 0 => "Every end of your sketch is exact."
    :sketched(_) => "Every end of your sketch is within {centimeters(gap)}."
  }
}

fn lifts_compared(lift: Int, target: Cut) -> Text {
  "You lifted to {lift}°, and the picture was cut at {target.lift}°."
}

fn misreading_text(attempt: Attempt, misreading: Misreading) -> Text {
  (head, cut) = (attempt.exercise.head, attempt.exercise.cut_made(attempt.answer))
  is_sketch = attempt.answer is :sketched(_)

  // Any other factor can be named ahead of a lift that fits better, so this isn't "most like".
  likeness = if is_sketch {
    "Your sketch looks like what you'd get"
  } else {
    "Your lift would have done better"
  }

  match misreading {
    :other_lift(lift) if is_sketch =>
      "Your sketch looks most like what you'd get at {lift}°, but this was held at {cut.lift}°. "
        + lift_effect(head, Cut { ..cut, lift }, cut.lift)
    :other_lift(lift) => lift_effect(head, cut, lift)
    :other_line(0) => "{likeness} with a square line. {tilt_effect(head, cut)}"
    :other_line(_) => "{likeness} with the line tilted the other way. {tilt_effect(head, cut)}"
    :other_head(other) =>
      "{likeness} on the {other.name} head. {curve_effect(head, other, cut.hold)}"
    :held_parallel => "{likeness} with the section held parallel. {hold_effect(head, cut)}"
    :no_drape => "{likeness} if each strand dropped straight from its root. But the upper ones "
      + "spend length on getting around the skull, so they end higher."
  }
}

// What it does to a cut to hold it at this lift instead. It's read off the hair, since the rules of
// thumb have exceptions: a nape may be out of the scissors' reach, and a tilt may outweigh a lift.
fn lift_effect(head: Head, cut: Cut, lift: Lift) -> Text {
  (from, to) = (after_cut(head, cut), after_cut(head, Cut { ..cut, lift }))
  layers = if spread(to) > spread(from) {
    "the layers spread further apart"
  } else {
    "the ends stack closer together"
  }

  "{if lift > cut.lift { "More" } else { "Less" }} lift leaves {change(from, to)}, so {layers}."
}

fn tilt_effect(head: Head, cut: Cut) -> Text {
  (square, tilted) = (after_cut(head, Cut { ..cut, tilt: 0 }), after_cut(head, cut))
  way = if cut.tilt > 0 { "away from" } else { "in toward" }
  "This line leans {way} the crown, which leaves {change(square, tilted)}."
}

fn hold_effect(head: Head, cut: Cut) -> Text {
  (parallel, traveling) = (after_cut(head, Cut { ..cut, hold: :parallel }), after_cut(head, cut))
  "A traveling guide cuts each strand to its neighbor, which leaves {change(parallel, traveling)}."
}

fn change(from: Hair, to: Hair) -> Text {
  "the crown {compared(from.ends[0], to.ends[0])} "
    + "and the nape {compared(from.ends[nape], to.ends[nape])}"
}

fn compared(from: Int, to: Int) -> Str {
  if to == from { "the same" } else if to > from { "longer" } else { "shorter" }
}

// How far the lowest end hangs below the highest.
fn spread(hair: Hair) -> F64 {
  heights = List.filled_by(strand_count, strand => hair.end_height(strand)).sorted()
  heights[strand_count - 1] - heights[0]
}

// A traveling guide follows the nape in, so how far that tucks in only matters to a parallel cut.
fn curve_effect(head: Head, pictured: Head, hold: Hold) -> Str {
  match (head.depth > pictured.depth, hold) {
    (true, :parallel) =>
      "This one curves more, so the nape tucks further in and the crown has further to go around."
    (false, :parallel) =>
      "This one curves less, so the nape tucks in less and the crown has a shorter way down."
    (true, :traveling) => "This one curves more, so the crown has further to go around."
    (false, :traveling) => "This one curves less, so the crown has a shorter way down."
  }
}
