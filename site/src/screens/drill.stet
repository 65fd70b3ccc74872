// The drill: one exercise, before and after its answer.
import icons { Icon }
import ../rules/exercise { Exercise }
import ../saved
import ./brief { Brief, Facts }
import ./double_press { ShieldedButton }
import ./draft
import ./legend { Legend }
import ./pairing { EarlierOutline, PairNote }
import ./primer { Primer }
import ./question { LiftControls, LiftPicture, SketchControls, SketchPicture }
import ./review { Review }
import ./words

pub view Drill() {
  live exercise = saved.current.step.exercise()

  <div class="bench">
    <Brief
      title={pairing.title(saved.current)}
      exercise={@exercise}
      attempt={saved.current.attempt}
    />
    if saved.current.attempt is some(attempt) {
      <Review key={saved.current.number} attempt={attempt}>
        <Facts
          exercise={@exercise}
          held_at={@exercise.cut_made(attempt.answer).lift}
          changed={pairing.factor}
        />
        view next() {
          <ShieldedButton class="primary" on.press={saved.advance()}>
            {pairing.next_label(saved.current)}
            <Icon name={icons.arrow_right}/>
          </ShieldedButton>
        }
        view note() { <PairNote/> }
      </Review>
    } else {
      <Question key={saved.current.number} exercise={@exercise}/>
    }
  </div>
}

view Question(exercise: Exercise) {
  live lift = draft.current.lift

  <figure class="easel">
    match exercise.task {
      :sketch => <SketchPicture exercise={exercise}/>
      :choose_lift => {
        <LiftPicture exercise={exercise} lift={@lift} on.lift={draft.change(it => it.lift = value)}>
          <EarlierOutline/>
        </LiftPicture>
      }
    }
    <Legend dots={words.dots_name(exercise.task)} shows_earlier={pairing.earlier is not none}/>
  </figure>
  <div class="desk">
    <Facts
      exercise={exercise}
      held_at={if exercise.task == :sketch { exercise.cut.lift } else { none }}
      changed={pairing.factor}
    />
    match exercise.task {
      :sketch => <SketchControls on.submit={draft.submit()}/>
      :choose_lift => {
        <LiftControls
          exercise={exercise}
          lift={@lift}
          on.lift={draft.change(it => it.lift = value)}
          on.submit={draft.submit()}
        />
      }
    }
    <PairNote/>
    <Primer is_open={saved.current.number == 1}/>
  </div>
}
