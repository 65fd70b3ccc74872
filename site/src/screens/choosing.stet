// The picture and the controls of a question that's answered by choosing a lift.
import ../picture/aiming { AimingStage }
import ../picture/hold { Dial, HeldSection }
import ../picture/outline { Outline }
import ../picture/photo { Photo }
import ../rules/cut { Cut, Lift }
import ../rules/exercise { Exercise }
import ../rules/hair
import ./controls { LiftSlider }
import ./words

// `children` are drawn under the target.
pub view LiftPicture(exercise: Exercise, lift: Lift, on.lift: Lift, children: view()) {
  <AimingStage
    label="A section {words.holding(exercise.cut.hold, lift)}, with the outline of the shape to cut"
    head={exercise.head}
    hold={exercise.cut.hold}
    on.aim={on.lift(value)}
  >
    <HeldSection hair={hair.uncut(exercise.head)} cut={Cut { ..exercise.cut, lift }}/>
    children()
    <Outline kind="target" head={exercise.head} ends={exercise.target().ends}/>
    <Dial head={exercise.head} hold={exercise.cut.hold} lift={lift}/>
  </AimingStage>
}

pub view LiftControls(exercise: Exercise, lift: Lift, on.lift: Lift) {
  <LiftSlider hold={exercise.cut.hold} lift={lift} on.slide={on.lift(value)}/>
  <Photo hair={exercise.target()} caption="“Like this, please.”"/>
}
