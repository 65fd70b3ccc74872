// What's said above a question's controls: what it asks or how it went, and the facts of its cut.
import ../rules/cut { Lift }
import ../rules/diagnosis { Factor }
import ../rules/exercise { Exercise, Task }
import ../rules/record { Attempt }
import ./coaching
import ./words

pub const heading_id = "brief-heading"

table question(task: Task) -> Str {
  :sketch      => "Where will it fall?"
  :choose_lift => "Which lift leaves this shape?"
}

fn instruction(exercise: Exercise) -> Text {
  red = if exercise.cut.hold == :traveling { "marks" } else { "line" }
  match exercise.task {
    :sketch =>
      "This section is about to be cut on the red {red} and let go. Drag each dot to where "
        + "its strand will end, or draw one line across them all. The filled dot is the guide, and is given."
    :choose_lift => "Drag the hair up or down, until a cut on the red {red} would leave its ends "
      + "hanging on the dots. Any lift that lands close enough passes."
  }
}

pub view Brief(title: Str, exercise: Exercise, attempt: Attempt?) {
  live verdict = attempt?.verdict

  <div class="brief">
    <p class="eyebrow">{title}</p>
    <h2
      id={heading_id}
      tabindex="-1"
      class.passed={@verdict == :passed}
      class.missed={(@verdict else :passed) != :passed}
    >
      {@verdict.map(coaching.headline) else question(exercise.task)}
    </h2>
    <p>{attempt.map(coaching.explanation) else instruction(exercise)}</p>
  </div>
}

// `held_at` is the lift that the hair is cut at. It's none while that's still to be chosen.
// `changed` is the factor that a pair is about.
pub view Facts(exercise: Exercise, held_at: Lift?, changed: Factor? = none) {
  <dl class="facts cut-facts">
    <div class.changed={changed == :lift}>
      <dt>"Lift"</dt>
      <dd>
        match held_at {
          none => "?"
          some(lift) if lift == exercise.cut.lift => "{lift}°"
          some(lift) => {
            <small>"Yours "</small>"{lift}°"<small>", picture's "</small>"{exercise.cut.lift}°"
          }
        }
      </dd>
    </div>
    <div class.changed={changed == :hold}>
      <dt>"Hold"</dt><dd>{words.hold_name(exercise.cut.hold)}</dd>
    </div>
    <div class.changed={changed == :line}>
      <dt>"Line"</dt><dd>{words.line_name(exercise.cut.tilt)}</dd>
    </div>
    <div class.changed={changed == :curvature}>
      <dt>"Head"</dt><dd>{words.head_name(exercise.head)}</dd>
    </div>
    <div><dt>"Guide"</dt><dd>"{exercise.cut.guide_cm} cm"</dd></div>
  </dl>
}
