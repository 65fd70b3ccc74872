// The drill's unfinished answer. It outlasts a visit to another screen, but not its exercise.
import ../rules/exercise { Exercise }
import ../rules/guess { Guess }
import ../saved

pub data Draft { number: Int, exercise: Exercise, guess: Guess }

fn blank_for(number: Int, exercise: Exercise) -> Draft {
  Draft { number, exercise, guess: Guess(exercise, number) }
}

var edited: Draft? = none

live blank = blank_for(saved.current.number, saved.current.step.exercise())

pub live current: Draft = match @edited {
  some(draft) if draft.number == @blank.number and draft.exercise == @blank.exercise => draft
  else => @blank
}

pub fn change(make_change: fn(edit Guess)) {
  var draft = @current
  make_change(edit draft.guess)
  @edited = draft
}

pub fn clear() { @edited = none }

pub fn submit() {
  saved.submit(@current.guess.answer())
  clear()
}
