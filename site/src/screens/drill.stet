// The drill: one exercise, before and after its answer.
import ../rules/cut { Lift }
import ../rules/exercise { Exercise, Task }
import ../saved
import ./coaching
import ./draft
import ./legend { Legend }
import ./pairing { PairNote }
import ./primer { Primer }
import ./question { LiftControls, LiftPicture, SketchControls, SketchPicture }
import ./review { Review }
import ./words

// The button that was pressed goes away, so the focus moves to the heading that says what's new.
fn submit() {
  draft.submit()
  Window.focus("drill-heading")
}

fn advance() {
  saved.advance()
  Window.focus("drill-heading")
}

pub view Drill() {
  live exercise = saved.current.step.exercise()

  <div class="bench">
    <Brief exercise={@exercise}/>
    if saved.current.attempt is some(attempt) {
      <Review
        key={saved.current.number}
        attempt={attempt}
        next_label={pairing.next_label(saved.current)}
        on.next={advance()}
      >
        <Facts exercise={@exercise} held_at={@exercise.cut_made(attempt.answer).lift}/>
      </Review>
    } else {
      <Question key={saved.current.number} exercise={@exercise}/>
    }
  </div>
}

view Question(exercise: Exercise) {
  <figure class="easel">
    match exercise.task {
      :sketch => <SketchPicture exercise={exercise}/>
      :choose_lift => <LiftPicture exercise={exercise}/>
    }
    <Legend dots={words.dots_name(exercise.task)} shows_earlier={pairing.earlier is not none}/>
  </figure>
  <div class="desk">
    <Facts
      exercise={exercise}
      held_at={if exercise.task == :sketch { exercise.cut.lift } else { none }}
    />
    match exercise.task {
      :sketch => <SketchControls on.submit={submit()}/>
      :choose_lift => <LiftControls exercise={exercise} on.submit={submit()}/>
    }
    <PairNote/>
    <Primer is_open={saved.current.number == 1}/>
  </div>
}

table question(task: Task) -> Str {
  :sketch      => "Where will it fall?"
  :choose_lift => "Which lift leaves this shape?"
}

fn instruction(exercise: Exercise) -> Text {
  red = if exercise.cut.hold == :traveling { "marks" } else { "line" }
  match exercise.task {
    :sketch =>
      "This section is about to be cut on the red {red} and let go. Drag each dot to where "
        + "its strand will end, or draw one line across them all. The filled dot is the guide, and is given."
    :choose_lift => "Drag the hair up or down, until a cut on the red {red} would leave its ends "
      + "hanging on the dots. Any lift that lands close enough passes."
  }
}

view Brief(exercise: Exercise) {
  live verdict = saved.current.attempt?.verdict

  <div class="brief">
    <p class="eyebrow">{pairing.title(saved.current)}</p>
    <h2
      id="drill-heading"
      tabindex="-1"
      class.passed={@verdict == :passed}
      class.missed={(@verdict else :passed) != :passed}
    >
      {@verdict.map(coaching.headline) else question(exercise.task)}
    </h2>
    <p>{saved.current.attempt.map(coaching.explanation) else instruction(exercise)}</p>
  </div>
}

// `held_at` is the lift that the hair is cut at. It's none while that's still to be chosen.
view Facts(exercise: Exercise, held_at: Lift?) {
  <dl class="facts cut-facts">
    <div class.changed={pairing.factor == :lift}>
      <dt>"Lift"</dt>
      <dd>
        match held_at {
          none => "?"
          some(lift) if lift == exercise.cut.lift => "{lift}°"
          some(lift) => {
            <small>"Yours "</small>"{lift}°"<small>", picture's "</small>"{exercise.cut.lift}°"
          }
        }
      </dd>
    </div>
    <div class.changed={pairing.factor == :hold}>
      <dt>"Hold"</dt><dd>{words.hold_name(exercise.cut.hold)}</dd>
    </div>
    <div class.changed={pairing.factor == :line}>
      <dt>"Line"</dt><dd>{words.line_name(exercise.cut.tilt)}</dd>
    </div>
    <div class.changed={pairing.factor == :curvature}>
      <dt>"Head"</dt><dd>{words.head_name(exercise.head)}</dd>
    </div>
    <div><dt>"Guide"</dt><dd>"{exercise.cut.guide_cm} cm"</dd></div>
  </dl>
}
