// The drill: one exercise, before and after its answer.
import ../rules/exercise { Exercise }
import ../saved
import ./brief { Brief, Facts }
import ./draft
import ./legend { Legend }
import ./pairing { EarlierOutline, PairNote }
import ./primer { Primer }
import ./question { LiftControls, LiftPicture, SketchControls, SketchPicture }
import ./review { Review }
import ./words

// The button that was pressed goes away, so the focus moves to the heading that says what's new.
fn submit() {
  draft.submit()
  Window.focus("brief-heading")
}

fn advance() {
  saved.advance()
  Window.focus("brief-heading")
}

pub view Drill() {
  live exercise = saved.current.step.exercise()

  <div class="bench">
    <Brief
      title={pairing.title(saved.current)}
      exercise={@exercise}
      attempt={saved.current.attempt}
    />
    if saved.current.attempt is some(attempt) {
      <Review
        key={saved.current.number}
        attempt={attempt}
        next_label={pairing.next_label(saved.current)}
        on.next={advance()}
      >
        <Facts
          exercise={@exercise}
          held_at={@exercise.cut_made(attempt.answer).lift}
          changed={pairing.factor}
        />
        view note() { <PairNote/> }
      </Review>
    } else {
      <Question key={saved.current.number} exercise={@exercise}/>
    }
  </div>
}

view Question(exercise: Exercise) {
  live lift = draft.current.lift

  <figure class="easel">
    match exercise.task {
      :sketch => <SketchPicture exercise={exercise}/>
      :choose_lift => {
        <LiftPicture exercise={exercise} lift={@lift} on.lift={draft.change(it => it.lift = value)}>
          <EarlierOutline/>
        </LiftPicture>
      }
    }
    <Legend dots={words.dots_name(exercise.task)} shows_earlier={pairing.earlier is not none}/>
  </figure>
  <div class="desk">
    <Facts
      exercise={exercise}
      held_at={if exercise.task == :sketch { exercise.cut.lift } else { none }}
      changed={pairing.factor}
    />
    match exercise.task {
      :sketch => <SketchControls on.submit={submit()}/>
      :choose_lift => {
        <LiftControls
          exercise={exercise}
          lift={@lift}
          on.lift={draft.change(it => it.lift = value)}
          on.submit={submit()}
        />
      }
    }
    <PairNote/>
    <Primer is_open={saved.current.number == 1}/>
  </div>
}
