// The drill: one exercise, before and after its answer.
import ../rules/exercise { Exercise, Task }
import ../saved
import ./coaching
import ./draft
import ./question { LiftControls, LiftPicture, SketchControls, SketchPicture }
import ./review { Review }
import ./words

// The button that was pressed goes away, so the focus moves to the heading that says what's new.
fn submit() {
  draft.submit()
  Window.focus("drill-heading")
}

fn advance() {
  saved.advance()
  Window.focus("drill-heading")
}

pub view Drill() {
  live exercise = saved.current.step.exercise()

  <div class="bench">
    <Brief exercise={@exercise}/>
    if saved.current.attempt is some(attempt) {
      <Review
        key={saved.current.number}
        attempt={attempt}
        next_label="Next exercise"
        on.next={advance()}
      >
        <Facts exercise={@exercise} shows_lift={true}/>
      </Review>
    } else {
      <Question key={saved.current.number} exercise={@exercise}/>
    }
  </div>
}

view Question(exercise: Exercise) {
  <figure class="easel">
    match exercise.task {
      :sketch => <SketchPicture exercise={exercise}/>
      :choose_lift => <LiftPicture exercise={exercise}/>
    }
  </figure>
  <div class="desk">
    <Facts exercise={exercise} shows_lift={exercise.task == :sketch}/>
    match exercise.task {
      :sketch => <SketchControls on.submit={submit()}/>
      :choose_lift => <LiftControls exercise={exercise} on.submit={submit()}/>
    }
  </div>
}

table Prompt | title: Str                      | instruction: Str {
  sketch     | "Where will it fall?"           | "This section is about to be cut on the red line and let go. Drag the dots to where each strand will end, or draw a line across them. The filled dot is given."
  choose     | "Which lift leaves this shape?" | "Drag the hair up or down until a cut on the red line would fall onto the dots."
}

view Brief(exercise: Exercise) {
  live prompt = if exercise.task == :sketch { Prompt.sketch } else { Prompt.choose }
  live verdict = saved.current.attempt?.verdict

  <div class="brief">
    <p class="eyebrow">"Exercise {saved.current.number}"</p>
    <h2
      id="drill-heading"
      tabindex="-1"
      class.passed={@verdict == :passed}
      class.missed={(@verdict else :passed) != :passed}
    >
      {@verdict.map(coaching.headline) else @prompt.title}
    </h2>
    <p>{saved.current.attempt.map(coaching.explanation) else @prompt.instruction}</p>
  </div>
}

view Facts(exercise: Exercise, shows_lift: Bool) {
  <dl class="facts">
    <div>
      <dt>"Lift"</dt>
      <dd>
        if shows_lift { "{exercise.cut.lift}°" } else { "?" }
      </dd>
    </div>
    <div><dt>"Line"</dt><dd>{words.line_name(exercise.cut.tilt)}</dd></div>
    <div><dt>"Head"</dt><dd>{words.head_name(exercise.head)}</dd></div>
    <div><dt>"Guide"</dt><dd>"{exercise.cut.guide_cm} cm"</dd></div>
  </dl>
}
