// An exercise that's waiting for its answer, in the drill or from Free cut. It keeps no state: it's
// handed the guess so far, and reports each change to it.
import icons { Icon }
import ../picture/outline { Outline }
import ../rules/cut { Lift }
import ../rules/diagnosis { Factor }
import ../rules/exercise { Exercise }
import ../rules/guess { Guess }
import ../rules/sketch { Gesture }
import ./brief { Facts }
import ./choosing { LiftControls, LiftPicture }
import ./double_press { ShieldedButton }
import ./legend { Legend }
import ./primer { Primer }
import ./sketching { EndSliders, SketchButtons, SketchPicture }
import ./words

// In a pair, `changed` is its factor, and `earlier` is its first half while the second is on.
// `children` go beside the main button, and `note` below the controls.
pub view Question(
  exercise: Exercise,
  guess: Guess,
  changed: Factor? = none,
  earlier: Exercise? = none,
  is_primer_open: Bool = false,
  on.gesture: Gesture,
  on.lift: Lift,
  on.submit,
  children: view(),
  note: view(),
) {
  <figure class="easel">
    match guess {
      :sketching(sketch) => {
        <SketchPicture exercise={exercise} sketch={sketch} on.gesture={on.gesture(value)}>
          <EarlierOutline earlier={earlier}/>
        </SketchPicture>
      }
      :choosing(lift) => {
        <LiftPicture exercise={exercise} lift={lift} on.lift={on.lift(value)}>
          <EarlierOutline earlier={earlier}/>
        </LiftPicture>
      }
    }
    <Legend dots={words.dots_name(exercise.task)} shows_earlier={earlier is not none}/>
  </figure>
  <div class="desk">
    <Facts
      exercise={exercise}
      held_at={if exercise.task == :sketch { exercise.cut.lift } else { none }}
      changed={changed}
    />
    // The main button comes before any slider, so that it's where "Next exercise" was. It's never
    // disabled, since the level line that a sketch starts as can be the right answer.
    <div class="row">
      <ShieldedButton class="primary" on.press={on.submit()}>
        <Icon name={icons.scissors}/>
        "Cut and drop"
      </ShieldedButton>
      if guess is :sketching(sketch) {
        <SketchButtons sketch={sketch} on.gesture={on.gesture(value)}/>
      }
      children()
    </div>
    match guess {
      :sketching(sketch) => <EndSliders sketch={sketch} on.gesture={on.gesture(value)}/>
      :choosing(lift) => <LiftControls exercise={exercise} lift={lift} on.lift={on.lift(value)}/>
    }
    note()
    <Primer is_open={is_primer_open}/>
  </div>
}

view EarlierOutline(earlier: Exercise?) {
  first = earlier else return

  <Outline kind="earlier" head={first.head} ends={first.target().ends} shows_strands={false}/>
}
