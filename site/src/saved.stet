// The apprentice's course, which is kept in this browser and shared by its tabs.
import storage
import ./rules/course { Course }
import ./rules/exercise { Answer }

live slot = storage.slot("course", Course())
pub live current = @slot.value

// `@current` is what this tab shows, and `it` is what any tab saved last.
pub fn submit(answer: Answer) {
  shown = @current.place()
  @slot.change(it => it.submit_at(shown, answer))
}

pub fn advance() {
  (shown, seed) = (@current.place(), Random.below(1_000_000_000))
  @slot.change(it => it.advance_from(shown, seed))
}

pub fn start_over() { @slot.set(Course()) }
