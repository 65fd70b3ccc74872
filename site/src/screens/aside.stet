// A question that's asked from Free cut. It outlasts a visit to another screen, and is never saved.
import icons { Icon }
import ../rules/cut { Lift }
import ../rules/exercise { Exercise }
import ../rules/picker { start_count, starting_lift }
import ../rules/record { Attempt, judge }
import ./brief { Brief }
import ./double_press { ShieldedButton }
import ./draft
import ./question { Question }
import ./review { Review }

// Free cut's button that asks, which gets the focus back afterward.
pub const ask_button_id = "ask-button"

pub var asked: Exercise? = none
var lift: Lift = 0
var attempt: Attempt? = none

pub fn ask(exercise: Exercise) {
  // Asking touches neither the saved course nor the drill's unfinished answer.
  claim never uses Storage
  claim draft.change never called and draft.clear never called

  @asked = exercise

  // There's no number to vary the start by, so any of the hold's starts is as likely.
  @lift = starting_lift(exercise, Random.below(start_count(exercise.cut.hold)))
  @attempt = none
}

fn submit(exercise: Exercise) {
  // Nor does answering.
  claim never uses Storage
  claim draft.change never called and draft.clear never called

  @attempt = judge(exercise, :lifted(@lift))
}

pub view Aside(exercise: Exercise) {
  <div class="bench">
    <Brief title="An aside · It counts toward nothing" exercise={exercise} attempt={@attempt}/>
    if @attempt is some(attempt) {
      <Review attempt={attempt}>
        <BackButton class="primary"><Icon name={icons.corner_up_left}/></BackButton>
      </Review>
    } else {
      <Question
        exercise={exercise}
        guess={:choosing(@lift)}
        on.lift={@lift = value}
        on.submit={submit(exercise)}
      >
        <BackButton class="ghost"/>
      </Question>
    }
  </div>
}

view BackButton(children: view(), ...ShieldedButton) {
  <ShieldedButton focus={ask_button_id} on.press={@asked = none} ...>
    "Back to Free cut"
    children()
  </ShieldedButton>
}
