// An answer that's still being worked on.
import ./cut { Lift }
import ./exercise { Answer, Exercise }
import ./picker { starting_lift }
import ./sketch { Gesture, Sketch }

pub type Guess = sketching(Sketch) | choosing(Lift)

// `number` varies where the lift control starts.
pub fn Guess.new(exercise: Exercise, number: Int) -> Guess {
  match exercise.task {
    :sketch => :sketching(Sketch(exercise))
    :choose_lift => :choosing(starting_lift(exercise, number))
  }
}

pub fn Guess.answer(self) -> Answer {
  match self {
    :sketching(sketch) => :sketched(sketch.ends)
    :choosing(lift) => :lifted(lift)
  }
}

// Only a sketch takes gestures.
pub fn Guess.apply(edit self, gesture: Gesture) {
  if edit self is :sketching(sketch) { sketch.apply(gesture) }
}
