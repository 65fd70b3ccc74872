// The steps that a sketch's Undo goes back through. Something that changed no end isn't a step.
import ./hair { Ends }
import ./head { Strand }

// `befores` has the ends as they were before each step, oldest first. A run of moves of one slider
// is one step, and `running_slider` is the slider whose next move would add to the last step.
pub type UndoSteps { pub readonly befores: List<Ends>, pub readonly running_slider: Strand? }
  claim @running_slider is none or not @befores.is_empty()

pub fn UndoSteps.new() -> UndoSteps { UndoSteps { befores: [], running_slider: none } }

// A new step ends a slider's run.
pub fn UndoSteps.record(edit self, before: Ends, after: Ends) {
  if after == before { return }
  @befores.push(before)
  @running_slider = none
}

// A move that goes on with a run takes the place of that run's step. So a run that comes back to
// where it began leaves none.
pub fn UndoSteps.record_slider_move(edit self, slider: Strand, before: Ends, after: Ends) {
  run_began = if @running_slider == slider { @pop() else panic("a run is a step") } else { before }
  @record(run_began, after)
  if after != run_began { @running_slider = slider }
}

// Removes the last step, and returns the ends from before it. That ends a slider's run too.
pub fn UndoSteps.pop(edit self) -> Ends? {
  @running_slider = none
  @befores.pop()
}
