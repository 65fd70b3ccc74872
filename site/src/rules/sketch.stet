// An apprentice's guess at where each strand will end, the gestures that change it, and Undo.
import ./cut { Cut }
import ./exercise { Exercise }
import ./hair { Ends }
import ./head { Head, Strand, guide, strand_count }
import ./path { Length, gravity, max_length, nearest_length }
import ./plane { Point }

// A pencil marks a strand that it passes within this many millimeters of.
const pencil_reach = 7.0

// A pencil that's this near is right on the strand, so it marks it again in the same stroke.
const on_strand = 1.0

// No cut leaves a strand shorter than this.
pub const shortest_end = 5

// Where the pencil came nearest to a strand, and how near that was. `is_following` says that it has
// been right on the strand, and hasn't gone out of reach of it since.
data Mark { length: Length, distance: F64, is_following: Bool }

// A stroke is a line, which moves each end to its mark. But one that begins on a dot drags just
// that `held` end, until it has reached every strand. `before` has the ends as they were when it
// began.
data Stroke { held: Strand?, marks: [Mark?; strand_count], before: Ends, trace: List<Point> }

// `longest` is the uncut hair, and `blank` is how the sketch starts. `steps` has the ends as they
// were before each finished step, oldest first. `sliding` is the slider whose run is the last step,
// while that can still go on.
pub type Sketch {
  pub readonly head: Head,
  pub readonly longest: Ends,
  pub readonly ends: Ends,
  blank: Ends,
  steps: List<Ends> = [],
  sliding: Strand? = none,
  stroke: Stroke? = none,
}
  claim @longest == hair.uncut(@head).ends
  claim fits(@blank, @blank, @longest) and fits(@ends, @blank, @longest)
  claim every before in @steps { fits(before, @blank, @longest) }
  claim if @stroke is some(stroke) { fits(stroke.before, @blank, @longest) }
  claim @sliding is none or not @steps.is_empty()

// The guide is given, and no cut could leave more than the uncut hair.
spec fn fits(ends: Ends, blank: Ends, longest: Ends) -> Bool {
  ends[guide] == blank[guide]
    and every strand in 0..strand_count { ends[strand] <= longest[strand] }
}

// What Undo would go back through, oldest first. That includes a stroke that's under way.
spec fn history(sketch: Sketch) -> [Ends] {
  with_step(sketch.steps, sketch.stroke?.before else sketch.ends, sketch.ends)
}

// Something that changed no end isn't a step.
spec fn with_step(steps: [Ends], before: Ends, after: Ends) -> [Ends] {
  if after == before { steps } else { steps + [before] }
}

// A sketch starts as a level line through the end of the guide, which is given.
pub fn Sketch.new(exercise: Exercise) -> Sketch {
  claim history(result).is_empty()

  level = Cut { lift: 0, guide_cm: exercise.cut.guide_cm, hold: :parallel }
  blank = hair.after_cut(exercise.head, level).ends
  Sketch { head: exercise.head, longest: hair.uncut(exercise.head).ends, ends: blank, blank }
}

pub fn Sketch.is_blank(self) -> Bool { @ends == @blank }

pub fn Sketch.can_undo(self) -> Bool {
  claim if @stroke is none { result == not history(self).is_empty() }

  not @steps.is_empty()
}

pub fn Sketch.undo(edit self) {
  spec earlier = history(old self)
  claim if earlier.is_empty() {
    @ends == old @ends and history(self).is_empty()
  } else {
    history(self) + [@ends] == earlier
  }

  claim @sliding is none

  @release()
  @sliding = none
  if @steps.pop() is some(before) { @ends = before }
}

pub fn Sketch.clear(edit self) {
  claim @ends == old @blank
  claim history(self) == with_step(history(old self), old @ends, @ends)

  @release()
  before = @ends
  @ends = @blank
  @record_step(before)
}

// One move of a strand's slider. A run of them is one step.
pub fn Sketch.set_end(edit self, strand: Strand, length: Int) {
  claim @ends[guide] == old @ends[guide]
  claim strand == guide or @ends[strand] <= @longest[strand]
  claim if strand != guide and shortest_end <= length <= @longest[strand] {
    @ends[strand] == length
  }

  claim every other in 0..strand_count { other == strand or @ends[other] == old @ends[other] }

  spec earlier = history(old self)
  claim history(self)
    == if old @sliding == strand and earlier == old @steps {
      with_step(earlier[..earlier.size - 1], earlier[earlier.size - 1], @ends)
    } else {
      with_step(earlier, old @ends, @ends)
    }

  @release()
  var before = @ends
  if @sliding == strand {
    @sliding = none
    before = @steps.pop() else panic("a run is a step")
  }

  @move_end(strand, length)
  @record_step(before)
  if @ends != before { @sliding = strand }
}

// `grip` is how near a strand's end a press has to be to pick it up.
pub fn Sketch.press(edit self, at: Point, grip: F64) {
  claim @ends[guide] == old @ends[guide]
  claim history(self) == with_step(history(old self), old @ends, @ends)
  claim @stroke?.before == old @ends

  @release()
  held = @end_near(at, grip)
  @stroke = Stroke { held, marks: [none; strand_count], before: @ends, trace: [at] }
  @drag(at)
}

pub fn Sketch.drag(edit self, to: Point) {
  claim @ends[guide] == old @ends[guide]

  // However far a stroke goes, it's one step.
  claim @steps == old @steps and @stroke?.before == (old @stroke)?.before
  claim if old @stroke is none { @ends == old @ends }

  var stroke = @stroke.take() else return
  lanes = List.filled_by(strand_count, strand => @lane(strand))
  stroke.draw(lanes, to)
  if stroke.held is some(strand) {
    @move_end(strand, spot_on(lanes[strand], strand, to).length)
  } else {
    for strand in 0..strand_count {
      if stroke.marks[strand] is some(mark) { @move_end(strand, mark.length) }
    }
  }

  @stroke = stroke
}

pub fn Sketch.release(edit self) {
  claim @ends == old @ends and history(self) == history(old self) and @stroke is none

  if @stroke.take() is some(stroke) { @record_step(stroke.before) }
}

// Takes back a gesture that the apprentice didn't get to finish.
pub fn Sketch.interrupt(edit self) {
  claim @ends[guide] == old @ends[guide]
  claim history(self) == old @steps and @ends == ((old @stroke)?.before else old @ends)

  if @stroke.take() is some(stroke) { @ends = stroke.before }
}

// The line that the pencil is drawing now, if it's drawing.
pub fn Sketch.trace(self) -> List<Point> {
  if @stroke is some(stroke) and stroke.held is none { stroke.trace } else { [] }
}

fn Sketch.move_end(edit self, strand: Strand, length: Int) {
  if strand != guide {
    @ends[strand] = min(max(length, shortest_end), @longest[strand])
  }
}

fn Sketch.record_step(edit self, before: Ends) {
  proved require fits(before, @blank, @longest)

  if @ends == before { return }
  @steps.push(before)
  @sliding = none
}

fn Sketch.end_near(self, at: Point, grip: F64) -> Strand? {
  distances = List.filled_by(strand_count, strand => {
    (strand, (path.lay(@head, strand, @ends[strand], gravity).tip() - at).length())
  })

  (strand, distance) = try distances.min_by(it => it.1)
  if strand != guide and distance <= grip { strand } else { none }
}

// A fast pointer is only heard from now and then, so this visits every millimeter between reports.
fn Stroke.draw(edit self, lanes: [List<Point>], to: Point) {
  from = @trace.last() else to
  steps = (to - from).length().ceil().to_int_clamped(1, 1000)
  for step in 1..=steps {
    at = from.mix(to, F64(step) / F64(steps))
    spots = List.filled_by(strand_count, strand => spot_on(lanes[strand], strand, at))
    for strand, other in spots {
      if other.distance > pencil_reach and edit @marks[strand] is some(mark) {
        mark.is_following = false
      }
    }

    spot = spots.min_by(it => it.distance) else panic("a section has strands")
    last = @marks[spot.strand]
    if spot.distance > max(last?.distance else pencil_reach, on_strand) { continue }

    // The outline of a steep cut runs along a strand, and the hair ends where they part, which is
    // the point that's furthest from the root.
    if last is some(mark) and mark.is_following and spot.length < mark.length { continue }

    // But a dot that's slid along its own strand, before any other is reached, goes where it's
    // slid.
    is_sliding = @held == spot.strand and @strands_reached() <= 1
    is_following = spot.distance <= on_strand and not is_sliding
    @marks[spot.strand] = Mark { length: spot.length, distance: spot.distance, is_following }
  }

  @trace.push(to)
  if @strands_reached() == strand_count { @held = none }
}

fn Stroke.strands_reached(self) -> Int { @marks.count(mark => mark is not none) }

// The way that a strand would fall if it were as long as can be, so that a line that's drawn below
// the uncut hair still counts.
fn Sketch.lane(self, strand: Strand) -> List<Point> {
  path.lay(@head, strand, max_length, gravity).points()
}

// The place on a strand that's nearest to the pointer.
data Spot { strand: Strand, length: Length, distance: F64 }

fn spot_on(lane: [Point], strand: Strand, at: Point) -> Spot {
  var best = Spot { strand, length: 0, distance: F64.infinity() }, walked = 0.0
  for i in 1..lane.size {
    link = lane[i] - lane[i - 1]
    share = ((at - lane[i - 1]).dot(link) / link.length_squared()).clamp(0.0, 1.0)
    distance = (lane[i - 1] + link * share - at).length()
    if distance < best.distance {
      best = Spot { strand, length: nearest_length(walked + share * link.length()), distance }
    }

    walked += link.length()
  }

  best
}
