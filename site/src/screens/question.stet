// An exercise that's waiting for its answer.
import icons { Icon }
import ../picture/aiming { AimingStage }
import ../picture/hold { Dial, HeldSection }
import ../picture/outline { Outline }
import ../picture/pad { Pad }
import ../picture/photo { Photo }
import ../picture/stage { Stage }
import ../rules/cut { Cut, Lift }
import ../rules/exercise { Exercise }
import ../rules/hair
import ../rules/head { guide }
import ../rules/sketch { shortest_end }
import ./controls { LiftSlider, Slider }
import ./double_press { ShieldedButton }
import ./draft
import ./pairing { EarlierOutline }
import ./words

pub view SketchPicture(exercise: Exercise) {
  // The picture may have gone away in the middle of a stroke, and never heard it end.
  task end_old_stroke { draft.change(it => it.sketch.release()) }

  <Stage
    label="A section {words.holding(exercise.cut.hold, exercise.cut.lift)}, with your sketch of where it will fall"
    head={exercise.head}
    is_interactive={true}
    on.press={
      // A fingertip needs more room than a mouse to pick up an end.
      grip = if Window.matches_media("(pointer: coarse)") { 20.0 } else { 8.0 }
      draft.change(it => it.sketch.press(value, grip))
    }
    on.drag={draft.change(it => it.sketch.drag(value))}
    on.release={draft.change(it => it.sketch.release())}
    on.interrupt={draft.change(it => it.sketch.interrupt())}
  >
    <HeldSection hair={hair.uncut(exercise.head)} cut={exercise.cut}/>
    <Dial head={exercise.head} hold={exercise.cut.hold} lift={exercise.cut.lift}/>
    <EarlierOutline/>
    <Pad sketch={draft.current.sketch}/>
  </Stage>
}

pub view SketchControls(on.submit) {
  live sketch = draft.current.sketch

  <div class="row">
    <CutButton on.submit={on.submit()}/>
    <button
      class="ghost"
      disabled={@sketch.is_blank()}
      on.click={draft.change(it => it.sketch.clear())}
    >
      "Clear sketch"
    </button>
    <button
      class="ghost"
      disabled={not @sketch.can_undo()}
      on.click={draft.change(it => it.sketch.undo())}
    >
      "Undo"
    </button>
  </div>
  <details>
    <summary>"Place the ends with sliders"</summary>
    <div class="end-sliders">
      for strand, length in @sketch.ends key strand {
        if strand == guide { continue }
        <Slider
          label={words.strand_name(strand)}
          reading={words.centimeters(length)}
          position={length}
          low={shortest_end}
          high={@sketch.longest[strand]}
          on.slide={draft.change(it => it.sketch.move_slider(strand, value))}
        />
      }
    </div>
  </details>
}

// `children` are drawn under the target.
pub view LiftPicture(exercise: Exercise, lift: Lift, on.lift: Lift, children: view()) {
  <AimingStage
    label="A section {words.holding(exercise.cut.hold, lift)}, with the outline of the shape to cut"
    head={exercise.head}
    hold={exercise.cut.hold}
    on.aim={on.lift(value)}
  >
    <HeldSection hair={hair.uncut(exercise.head)} cut={Cut { ..exercise.cut, lift }}/>
    children()
    <Outline kind="target" head={exercise.head} ends={exercise.target().ends}/>
    <Dial head={exercise.head} hold={exercise.cut.hold} lift={lift}/>
  </AimingStage>
}

// `children` go beside the button.
pub view LiftControls(exercise: Exercise, lift: Lift, on.lift: Lift, on.submit, children: view()) {
  // The button comes first, so that it's where "Next exercise" was, and a double click on that
  // can't move the slider.
  <div class="row">
    <CutButton on.submit={on.submit()}/>
    children()
  </div>
  <LiftSlider hold={exercise.cut.hold} lift={lift} on.slide={on.lift(value)}/>
  <Photo hair={exercise.target()} caption="“Like this, please.”"/>
}

// This is never disabled, since the level line that a sketch starts as can be the right answer.
view CutButton(on.submit) {
  <ShieldedButton class="primary" on.press={on.submit()}>
    <Icon name={icons.scissors}/>
    "Cut and drop"
  </ShieldedButton>
}
