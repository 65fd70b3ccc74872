// What the page says about an attempt.
import ../rules/cut { Cut, Tilt }
import ../rules/diagnosis { Misreading }
import ../rules/exercise { Answer, widest_gap }
import ../rules/head { Head }
import ../rules/record { Attempt, Verdict, band_of }
import ./words { centimeters }

pub table headline(verdict: Verdict) -> Str {
  :passed                  => "That's where it falls"
  :misread(:other_lift(_)) => "Look again at the lift"
  :misread(:other_line(_)) => "Look again at the line"
  :misread(_)              => "Look again at the head"
  :unexplained             => "Not quite"
}

pub fn explanation(attempt: Attempt) -> Text {
  exercise = attempt.exercise
  cause = match attempt.verdict {
    :passed => return "{pass_summary(attempt)} {takeaway(exercise.cut)}"
    :misread(misreading) => misreading_text(attempt, misreading)
    :unexplained => "No one slip accounts for this. Follow each strand from its root to the "
      + "line, and then lay that length along its fall."
  }

  if attempt.answer is :lifted(lift) {
    "{lifts_compared(lift, exercise.cut)} {cause}"
  } else {
    cause
  }
}

// Each angle's lesson is about a square line.
fn takeaway(cut: Cut) -> Str {
  if cut.tilt == 0 { words.lesson(band_of(cut.lift)) } else { tilt_effect(cut.tilt) }
}

fn pass_summary(attempt: Attempt) -> Text {
  exercise = attempt.exercise
  gap = widest_gap(exercise.outcome(attempt.answer).ends, exercise.expected(attempt.answer))
  match attempt.answer {
    :lifted(lift) if lift == exercise.cut.lift => "{lift}° is the very lift that made the picture."
    :lifted(lift) => lifts_compared(lift, exercise.cut)
      + " Every end lands within {centimeters(gap)}, so yours passes too."
    :sketched(_) if gap == 0 => "Every end of your sketch is exact."
    :sketched(_) => "Every end of your sketch is within {centimeters(gap)}."
  }
}

fn lifts_compared(lift: Int, target: Cut) -> Text {
  "You lifted to {lift}°, and the picture was cut at {target.lift}°."
}

fn misreading_text(attempt: Attempt, misreading: Misreading) -> Text {
  cut = attempt.exercise.cut_made(attempt.answer)
  is_sketch = attempt.answer is :sketched(_)
  likeness = if is_sketch {
    "Your sketch looks most like what you'd get"
  } else {
    "Your lift would have done better"
  }

  match misreading {
    :other_lift(lift) if is_sketch =>
      "{likeness} at {lift}°, but this was held at {cut.lift}°. {lift_effect(cut.lift > lift)}"
    :other_lift(lift) => lift_effect(lift > cut.lift)
    :other_line(0) => "{likeness} with a square line. {tilt_effect(cut.tilt)}"
    :other_line(_) => "{likeness} with the line tilted the other way. {tilt_effect(cut.tilt)}"
    :other_head(other) =>
      "{likeness} on the {other.name} head. {curve_effect(attempt.exercise.head, other)}"
    :no_drape => "{likeness} if each strand dropped straight from its root. But the upper ones "
      + "spend length on getting around the skull, so they end higher."
  }
}

table lift_effect(is_higher: Bool) -> Str {
  true  => "More lift leaves the crown shorter and the nape longer, so the layers spread further apart."
  false => "Less lift leaves the crown longer and the nape shorter, so the ends stack closer together."
}

fn tilt_effect(tilt: Tilt) -> Str {
  if tilt > 0 {
    "This line leans away from the crown, which leaves the crown longer and the nape shorter."
  } else {
    "This line leans in toward the crown, which leaves the crown shorter and the nape longer."
  }
}

fn curve_effect(head: Head, pictured: Head) -> Str {
  if head.depth > pictured.depth {
    "This one curves more, so the nape tucks further in and the crown has further to go around."
  } else {
    "This one curves less, so the nape tucks in less and the crown has a shorter way down."
  }
}
