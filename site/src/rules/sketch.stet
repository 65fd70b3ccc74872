// An apprentice's guess at where each strand will end, and the ways to change it. stroke.stet works
// out where the pencil puts the ends, and undo_steps.stet what counts as a step.
import ./cut { Cut }
import ./exercise { Exercise }
import ./hair { Ends }
import ./head { Head, Strand, guide, strand_count }
import ./plane { Point }
import ./stroke { Stroke }
import ./undo_steps { UndoSteps }

// No cut leaves a strand shorter than this.
pub const shortest_end = 5

// `longest` is the uncut hair, and `blank` is how the sketch starts. `stroke` is the one that's
// under way, which joins `steps` when it's released.
pub type Sketch {
  pub readonly head: Head,
  pub readonly longest: Ends,
  pub readonly ends: Ends,
  blank: Ends,
  steps: UndoSteps = UndoSteps(),
  stroke: Stroke? = none,
}
  claim @longest == hair.uncut(@head).ends
  claim fits(@blank, @blank, @longest) and fits(@ends, @blank, @longest)
  claim every before in @steps.befores { fits(before, @blank, @longest) }
  claim if @stroke is some(stroke) { fits(stroke.before, @blank, @longest) }

// The guide is given, and no cut could leave more than the uncut hair.
spec fn fits(ends: Ends, blank: Ends, longest: Ends) -> Bool {
  ends[guide] == blank[guide]
    and every strand in 0..strand_count { ends[strand] <= longest[strand] }
}

// What Undo would go back through, oldest first. That includes a stroke that's under way.
spec fn history(sketch: Sketch) -> [Ends] {
  with_step(sketch.steps.befores, sketch.stroke?.before else sketch.ends, sketch.ends)
}

// Something that changed no end isn't a step.
spec fn with_step(steps: [Ends], before: Ends, after: Ends) -> [Ends] {
  if after == before { steps } else { steps + [before] }
}

// A sketch starts as a level line through the end of the guide, which is given.
pub fn Sketch.new(exercise: Exercise) -> Sketch {
  claim history(result).is_empty()

  level = Cut { lift: 0, guide_cm: exercise.cut.guide_cm, hold: :parallel }
  blank = hair.after_cut(exercise.head, level).ends
  Sketch { head: exercise.head, longest: hair.uncut(exercise.head).ends, ends: blank, blank }
}

// What the apprentice can do to a sketch, in the picture or by its controls.
pub type Gesture =
  | press(at: Point, grip: F64)
  | drag(to: Point)
  | release
  | interrupt
  | move_slider(strand: Strand, length: Int)
  | clear
  | undo

pub fn Sketch.apply(edit self, gesture: Gesture) {
  match gesture {
    :press(at, grip) => @press(at, grip)
    :drag(to) => @drag(to)
    :release => @release()
    :interrupt => @interrupt()
    :move_slider(strand, length) => @move_slider(strand, length)
    :clear => @clear()
    :undo => @undo()
  }
}

pub fn Sketch.is_blank(self) -> Bool { @ends == @blank }

pub fn Sketch.can_undo(self) -> Bool {
  claim if @stroke is none { result == not history(self).is_empty() }

  not @steps.befores.is_empty()
}

pub fn Sketch.undo(edit self) {
  spec earlier = history(old self)
  claim if earlier.is_empty() {
    @ends == old @ends and history(self).is_empty()
  } else {
    history(self) + [@ends] == earlier
  }

  claim @steps.running_slider is none

  @release()
  if @steps.pop() is some(before) { @ends = before }
}

pub fn Sketch.clear(edit self) {
  claim @ends == old @blank
  claim history(self) == with_step(history(old self), old @ends, @ends)

  @release()
  @steps.record(@ends, @blank)
  @ends = @blank
}

// One move of a strand's slider. A run of them is one step.
pub fn Sketch.move_slider(edit self, strand: Strand, length: Int) {
  claim @ends[guide] == old @ends[guide]
  claim strand == guide or @ends[strand] <= @longest[strand]
  claim if strand != guide and shortest_end <= length <= @longest[strand] {
    @ends[strand] == length
  }

  claim every other in 0..strand_count { other == strand or @ends[other] == old @ends[other] }

  spec earlier = history(old self)
  claim history(self)
    == if old @steps.running_slider == strand and earlier == old @steps.befores {
      with_step(earlier[..earlier.size - 1], earlier[earlier.size - 1], @ends)
    } else {
      with_step(earlier, old @ends, @ends)
    }

  @release()
  before = @ends
  @move_end(strand, length)
  @steps.record_slider_move(strand, before, @ends)
}

// `grip` is how near a strand's end a press has to be to pick it up.
pub fn Sketch.press(edit self, at: Point, grip: F64) {
  claim @ends[guide] == old @ends[guide]
  claim history(self) == with_step(history(old self), old @ends, @ends)
  claim @stroke?.before == old @ends

  @release()
  @stroke = Stroke(@head, @ends, at, grip)
  @drag(at)
}

pub fn Sketch.drag(edit self, to: Point) {
  claim @ends[guide] == old @ends[guide]

  // However far a stroke goes, it's one step.
  claim @steps == old @steps and @stroke?.before == (old @stroke)?.before
  claim if old @stroke is none { @ends == old @ends }

  var stroke = @stroke.take() else return
  stroke.draw(to)
  for strand in 0..strand_count {
    if stroke.end_of(strand) is some(length) { @move_end(strand, length) }
  }

  @stroke = stroke
}

pub fn Sketch.release(edit self) {
  claim @ends == old @ends and history(self) == history(old self) and @stroke is none

  if @stroke.take() is some(stroke) { @steps.record(stroke.before, @ends) }
}

// Takes back a stroke that the apprentice didn't get to finish.
pub fn Sketch.interrupt(edit self) {
  claim @ends[guide] == old @ends[guide]
  claim history(self) == old @steps.befores and @ends == ((old @stroke)?.before else old @ends)

  if @stroke.take() is some(stroke) { @ends = stroke.before }
}

// The line that the pencil is drawing now, if it's drawing.
pub fn Sketch.trace(self) -> List<Point> { @stroke?.trace() else [] }

// The guide is given, and any other end stays between the scalp and the uncut hair.
fn Sketch.move_end(edit self, strand: Strand, length: Int) {
  if strand != guide {
    @ends[strand] = min(max(length, shortest_end), @longest[strand])
  }
}
