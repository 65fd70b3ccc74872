// A question that's asked from Free cut. It outlasts a visit to another screen, and is never saved.
import icons
import ../rules/cut { Lift }
import ../rules/exercise { Exercise }
import ../rules/picker { starting_lift }
import ../rules/record { Attempt, judge }
import ./brief { Brief, Facts }
import ./draft
import ./legend { Legend }
import ./primer { Primer }
import ./question { LiftControls, LiftPicture }
import ./review { Review }
import ./shield
import ./words

pub var asked: Exercise? = none
var lift: Lift = 0
var attempt: Attempt? = none

pub fn ask(exercise: Exercise) {
  // Asking touches neither the saved course nor the drill's unfinished answer.
  claim never uses Storage
  claim draft.change never called and draft.clear never called

  @asked = exercise

  // There's no number to vary the start by. Fifteen is shared evenly by either hold's starts.
  @lift = starting_lift(exercise, Random.below(15))
  @attempt = none
  Window.focus("brief-heading")
}

fn submit(exercise: Exercise) {
  // Nor does answering.
  claim never uses Storage
  claim draft.change never called and draft.clear never called

  @attempt = judge(exercise, :lifted(@lift))
  Window.focus("brief-heading")
}

fn go_back() {
  @asked = none
  Window.focus("ask-button")
}

const back_label = "Back to Free cut"

pub view Aside(exercise: Exercise) {
  <div class="bench">
    <Brief title="An aside · It counts toward nothing" exercise={exercise} attempt={@attempt}/>
    if @attempt is some(attempt) {
      <Review
        attempt={attempt}
        next_label={back_label}
        next_icon={icons.corner_up_left}
        on.next={go_back()}
      >
        <Facts exercise={exercise} held_at={@lift}/>
      </Review>
    } else {
      <figure class="easel">
        <LiftPicture exercise={exercise} lift={@lift} on.lift={@lift = value}/>
        <Legend dots={words.dots_name(exercise.task)}/>
      </figure>
      <div class="desk">
        <Facts exercise={exercise} held_at={none}/>
        <LiftControls
          exercise={exercise}
          lift={@lift}
          on.lift={@lift = value}
          on.submit={submit(exercise)}
        >
          <button
            class="ghost"
            on.click={
              shield.raise(event)
              go_back()
            }
          >
            {back_label}
          </button>
        </LiftControls>
        <Primer is_open={false}/>
      </div>
    }
  </div>
}
