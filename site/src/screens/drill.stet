// The drill: one exercise, before and after its answer.
import icons { Icon }
import ../saved
import ./brief { Brief }
import ./double_press { ShieldedButton }
import ./draft
import ./pairing { PairNote }
import ./question { Question }
import ./review { Review }

pub view Drill() {
  live exercise = saved.current.step.exercise()

  <div class="bench">
    <Brief
      title={pairing.title(saved.current)}
      exercise={@exercise}
      attempt={saved.current.attempt}
    />
    if saved.current.attempt is some(attempt) {
      <Review key={saved.current.number} attempt={attempt} changed={pairing.factor}>
        <ShieldedButton class="primary" on.press={saved.advance()}>
          {pairing.next_label(saved.current)}
          <Icon name={icons.arrow_right}/>
        </ShieldedButton>
        view note() { <PairNote/> }
      </Review>
    } else {
      <Question
        key={saved.current.number}
        exercise={@exercise}
        guess={draft.current.guess}
        changed={pairing.factor}
        earlier={pairing.earlier}
        is_primer_open={saved.current.number == 1}
        on.gesture={draft.change(it => it.apply(value))}
        on.lift={draft.change(it => it = :choosing(value))}
        on.submit={draft.submit()}
      >
        view note() { <PairNote/> }
      </Question>
    }
  </div>
}
