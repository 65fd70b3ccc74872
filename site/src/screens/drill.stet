// The drill: one exercise, before and after its answer.
import ../picture/fall { Fall }
import ../picture/outline { Outline }
import ../picture/stage { Stage }
import ../rules/exercise { Exercise, Task }
import ../rules/hair
import ../saved
import ./draft
import ./question { LiftControls, LiftPicture, SketchControls, SketchPicture }
import ./words

// The button that was pressed goes away, so the focus moves to the heading that says what's new.
fn submit() {
  draft.submit()
  Window.focus("drill-heading")
}

fn advance() {
  saved.advance()
  Window.focus("drill-heading")
}

pub view Drill() {
  live exercise = saved.current.step.exercise()

  <div class="bench">
    <Brief exercise={@exercise}/>
    if saved.current.attempt is some(attempt) {
      <figure class="easel">
        <Stage label="The section, cut and dropped" head={@exercise.head}>
          <Fall before={hair.uncut(@exercise.head)} cut={@exercise.cut_made(attempt.answer)}>
            <Outline
              kind="sketch"
              head={@exercise.head}
              ends={@exercise.expected(attempt.answer)}
              shows_strands={false}
            />
          </Fall>
        </Stage>
      </figure>
      <div class="desk">
        <div class="row"><button class="primary" on.click={advance()}>"Next exercise"</button></div>
      </div>
    } else {
      <Question key={saved.current.number} exercise={@exercise}/>
    }
  </div>
}

view Question(exercise: Exercise) {
  <figure class="easel">
    match exercise.task {
      :sketch => <SketchPicture exercise={exercise}/>
      :choose_lift => <LiftPicture exercise={exercise}/>
    }
  </figure>
  <div class="desk">
    <Facts exercise={exercise}/>
    match exercise.task {
      :sketch => <SketchControls on.submit={submit()}/>
      :choose_lift => <LiftControls exercise={exercise} on.submit={submit()}/>
    }
  </div>
}

table Prompt | title: Str                      | instruction: Str {
  sketch     | "Where will it fall?"           | "This section is about to be cut on the red line and let go. Drag the dots to where each strand will end, or draw a line across them. The filled dot is given."
  choose     | "Which lift leaves this shape?" | "Drag the hair up or down until a cut on the red line would fall onto the dots."
}

view Brief(exercise: Exercise) {
  live prompt = if exercise.task == :sketch { Prompt.sketch } else { Prompt.choose }

  <div class="brief">
    <p class="eyebrow">"Exercise {saved.current.number}"</p>
    <h2 id="drill-heading" tabindex="-1">
      match saved.current.attempt?.verdict {
        none => "{@prompt.title}"
        some(:passed) => "That's where it falls"
        some(_) => "Not quite"
      }
    </h2>
    if saved.current.attempt is none { <p class="muted">{@prompt.instruction}</p> }
  </div>
}

view Facts(exercise: Exercise) {
  <dl class="facts">
    <div>
      <dt>"Lift"</dt>
      <dd>
        if exercise.task == :sketch { "{exercise.cut.lift}°" } else { "?" }
      </dd>
    </div>
    <div><dt>"Line"</dt><dd>{words.line_name(exercise.cut.tilt)}</dd></div>
    <div><dt>"Head"</dt><dd>{words.head_name(exercise.head)}</dd></div>
    <div><dt>"Guide"</dt><dd>"{exercise.cut.guide_cm} cm"</dd></div>
  </dl>
}
