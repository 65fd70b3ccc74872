// The apprentice's course, which is kept in this browser and shared by its tabs.
import storage
import ./rules/course { Course }
import ./rules/exercise { Answer }

live slot = storage.slot("course", Course())
pub live current = @slot.value

// Another tab may have moved on since this one was drawn, so these two check that they're still
// about the exercise that was on the screen.
pub fn submit(answer: Answer) {
  (number, step) = (@current.number, @current.step)
  @slot.change(it => if it.number == number and it.step == step { it.submit(answer) })
}

pub fn advance() {
  (number, seed) = (@current.number, Random.below(1_000_000_000))
  @slot.change(it => if it.number == number { it.advance(seed) })
}

pub fn start_over() { @slot.set(Course()) }
