// The answer that's being worked on. It outlasts a visit to another screen, but not its exercise.
import ../rules/cut { Lift }
import ../rules/exercise { Answer, Exercise }
import ../rules/picker { starting_lift }
import ../rules/sketch { Sketch }
import ../saved

pub data Draft { number: Int, exercise: Exercise, sketch: Sketch, lift: Lift }

fn Draft.answer(self) -> Answer {
  match @exercise.task {
    :sketch => :sketched(@sketch.ends)
    :choose_lift => :lifted(@lift)
  }
}

fn blank_for(number: Int, exercise: Exercise) -> Draft {
  Draft { number, exercise, sketch: Sketch(exercise), lift: starting_lift(exercise, number) }
}

var edited: Draft? = none

live blank = blank_for(saved.current.number, saved.current.step.exercise())

pub live current: Draft = match @edited {
  some(draft) if draft.number == @blank.number and draft.exercise == @blank.exercise => draft
  else => @blank
}

pub fn change(make_change: fn(edit Draft)) {
  var draft = @current
  make_change(edit draft)
  @edited = draft
}

pub fn clear() { @edited = none }

pub fn submit() {
  saved.submit(@current.answer())
  clear()
}
