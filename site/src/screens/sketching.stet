// The picture and the controls of a question that's answered by a sketch.
import ../picture/hold { Dial, HeldSection }
import ../picture/pad { Pad }
import ../picture/stage { Stage }
import ../rules/exercise { Exercise }
import ../rules/hair
import ../rules/head { guide }
import ../rules/sketch { Gesture, Sketch, shortest_end }
import ./controls { Slider }
import ./words

// `children` are drawn under the sketch.
pub view SketchPicture(exercise: Exercise, sketch: Sketch, on.gesture: Gesture, children: view()) {
  // The picture may have gone away in the middle of a stroke, and never heard it end.
  task end_old_stroke { on.gesture(:release) }

  <Stage
    label="A section {words.holding(exercise.cut.hold, exercise.cut.lift)}, with your sketch of where it will fall"
    head={exercise.head}
    is_interactive={true}
    on.press={
      // A fingertip needs more room than a mouse to pick up an end.
      grip = if Window.matches_media("(pointer: coarse)") { 20.0 } else { 8.0 }
      on.gesture(:press(value, grip))
    }
    on.drag={on.gesture(:drag(value))}
    on.release={on.gesture(:release)}
    on.interrupt={on.gesture(:interrupt)}
  >
    <HeldSection hair={hair.uncut(exercise.head)} cut={exercise.cut}/>
    <Dial head={exercise.head} hold={exercise.cut.hold} lift={exercise.cut.lift}/>
    children()
    <Pad sketch={sketch}/>
  </Stage>
}

pub view SketchButtons(sketch: Sketch, on.gesture: Gesture) {
  <button class="ghost" disabled={sketch.is_blank()} on.click={on.gesture(:clear)}>
    "Clear sketch"
  </button>
  <button class="ghost" disabled={not sketch.can_undo()} on.click={on.gesture(:undo)}>
    "Undo"
  </button>
}

pub view EndSliders(sketch: Sketch, on.gesture: Gesture) {
  <details>
    <summary>"Place the ends with sliders"</summary>
    <div class="end-sliders">
      for strand, length in sketch.ends key strand {
        if strand == guide { continue }
        <Slider
          label={words.strand_name(strand)}
          reading={words.centimeters(length)}
          position={length}
          low={shortest_end}
          high={sketch.longest[strand]}
          on.slide={on.gesture(:move_slider(strand, value))}
        />
      }
    </div>
  </details>
}
