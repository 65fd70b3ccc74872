// How a pair is shown: what changes between its halves, and what that does to the fall.
import ../picture/photo { Photo }
import ../rules/course { Course }
import ../rules/diagnosis { Factor }
import ../rules/exercise { Exercise }
import ../rules/head { strand_count }
import ../rules/pair { Pair }
import ../saved
import ./words { factor_name }

// The factor that the current exercise is practice for.
pub live factor: Factor? = match saved.current.step {
  :single(_) => none
  :first_of(pair) | :second_of(pair) => pair.factor
}

// The first half of the pair, while the second is on.
pub live earlier: Exercise? = if saved.current.step is :second_of(pair) { pair.first } else { none }

pub fn title(course: Course) -> Text {
  "Exercise {course.number}" + match course.step {
    :single(_) => ""
    :first_of(pair) => " · Pair on {factor_name(pair.factor)}, 1 of 2"
    :second_of(pair) => " · Pair on {factor_name(pair.factor)}, 2 of 2"
  }
}

pub fn next_label(course: Course) -> Text {
  if course.next_pair() is some(pair) { return "Practice {factor_name(pair.factor)}" }
  if course.step is :first_of(_) { "Second of the pair" } else { "Next exercise" }
}

pub view PairNote() {
  live is_answered = saved.current.attempt is not none

  match saved.current.step {
    :first_of(pair) if not @is_answered => {
      <aside class="pair-note">
        <p>
          "This is a cut that you missed, with only {factor_name(pair.factor)} changed. "
          "It changes once more in the next exercise."
        </p>
      </aside>
    }
    :second_of(pair) => <Comparison pair={pair} is_answered={@is_answered}/>
    else => {}
  }
}

view Comparison(pair: Pair, is_answered: Bool) {
  <aside class="pair-note">
    <Photo hair={pair.first.target()} caption={setting(pair.factor, pair.first)}/>
    if is_answered {
      <Photo hair={pair.second.target()} caption={setting(pair.factor, pair.second)}/>
      <p>
        "Changing only {factor_name(pair.factor)} leaves the crown's end {moved(pair.rise(0))} "
        "and the nape's {moved(pair.rise(strand_count - 1))}."
      </p>
    } else {
      <p>
        "This is how the first of the pair fell. Only {factor_name(pair.factor)} has changed since."
      </p>
    }
  </aside>
}

fn setting(changed: Factor, exercise: Exercise) -> Text {
  match changed {
    :lift => "{exercise.cut.lift}°"
    :line => if exercise.cut.tilt > 0 { "Leaning out" } else { "Leaning in" }
    :curvature => words.head_name(exercise.head)
    :hold => words.hold_name(exercise.cut.hold)
  }
}

fn moved(rise: Int) -> Text {
  if rise == 0 { return "where it was" }
  "{words.centimeters(rise.abs())} {if rise > 0 { "higher" } else { "lower" }}"
}
