// An apprentice's guess at where each strand will end, and the gestures that change it.
import ./cut { Cut }
import ./exercise { Exercise }
import ./hair { Ends }
import ./head { Head, Strand, guide, strand_count }
import ./path { Length, gravity, max_length, nearest_length }
import ./plane { Point }

// A pencil marks a strand that it passes within this many millimeters of.
const pencil_reach = 7.0

// A pencil that's this near is right on the strand, so it marks it again in the same stroke.
const on_strand = 1.0

// No cut leaves a strand shorter than this.
pub const shortest_end = 5

// Where the pencil came nearest to a strand, and how near that was. `is_following` says that it has
// been right on the strand, and hasn't gone out of reach of it since.
data Mark { length: Length, distance: F64, is_following: Bool }

// A stroke is a line, which moves each end to its mark. But one that begins on a dot drags just
// that `held` end, until it has reached every strand. `before` has the ends as they were when it
// began.
data Stroke { held: Strand?, marks: [Mark?; strand_count], before: Ends, trace: List<Point> }

// `longest` is the uncut hair. A sketch is held to it, since no cut could leave more.
pub type Sketch {
  pub readonly head: Head,
  pub readonly longest: Ends,
  pub readonly ends: Ends,
  stroke: Stroke? = none,
}
  claim @longest == hair.uncut(@head).ends
  claim every strand in 0..strand_count { @ends[strand] <= @longest[strand] }
  claim if @stroke is some(stroke) {
    stroke.before[guide] == @ends[guide]
      and every strand in 0..strand_count { stroke.before[strand] <= @longest[strand] }
  }

// A sketch starts as a level line through the end of the guide, which is given.
pub fn Sketch.new(exercise: Exercise) -> Sketch {
  Sketch {
    head: exercise.head,
    longest: hair.uncut(exercise.head).ends,
    ends: hair.after_cut(exercise.head, Cut {
      lift: 0,
      guide_cm: exercise.cut.guide_cm,
      hold: :parallel,
    }).ends,
  }
}

pub fn Sketch.set_end(edit self, strand: Strand, length: Int) {
  claim @ends[guide] == old @ends[guide]
  claim strand == guide or @ends[strand] <= @longest[strand]
  claim if strand != guide and shortest_end <= length <= @longest[strand] {
    @ends[strand] == length
  }

  claim every other in 0..strand_count { other == strand or @ends[other] == old @ends[other] }

  if strand != guide {
    @ends[strand] = min(max(length, shortest_end), @longest[strand])
  }
}

// `grip` is how near a strand's end a press has to be to pick it up.
pub fn Sketch.press(edit self, at: Point, grip: F64) {
  claim @ends[guide] == old @ends[guide]

  held = @end_near(at, grip)
  @stroke = Stroke { held, marks: [none; strand_count], before: @ends, trace: [at] }
  @drag(at)
}

pub fn Sketch.drag(edit self, to: Point) {
  claim @ends[guide] == old @ends[guide]

  var stroke = @stroke.take() else return
  lanes = List.filled_by(strand_count, strand => @lane(strand))
  stroke.draw(lanes, to)
  if stroke.held is some(strand) {
    @set_end(strand, spot_on(lanes[strand], strand, to).length)
  } else {
    for strand in 0..strand_count {
      if stroke.marks[strand] is some(mark) { @set_end(strand, mark.length) }
    }
  }

  @stroke = stroke
}

pub fn Sketch.release(edit self) {
  claim @ends == old @ends

  @stroke = none
}

// Takes back a gesture that the apprentice didn't get to finish.
pub fn Sketch.interrupt(edit self) {
  claim @ends[guide] == old @ends[guide]

  if @stroke.take() is some(stroke) { @ends = stroke.before }
}

// The line that the pencil is drawing now, if it's drawing.
pub fn Sketch.trace(self) -> List<Point> {
  if @stroke is some(stroke) and stroke.held is none { stroke.trace } else { [] }
}

fn Sketch.end_near(self, at: Point, grip: F64) -> Strand? {
  distances = List.filled_by(strand_count, strand => {
    (strand, (path.lay(@head, strand, @ends[strand], gravity).tip() - at).length())
  })

  (strand, distance) = try distances.min_by(it => it.1)
  if strand != guide and distance <= grip { strand } else { none }
}

// A fast pointer is only heard from now and then, so this visits every millimeter between reports.
fn Stroke.draw(edit self, lanes: [List<Point>], to: Point) {
  from = @trace.last() else to
  steps = (to - from).length().ceil().to_int_clamped(1, 1000)
  for step in 1..=steps {
    at = from.mix(to, F64(step) / F64(steps))
    spots = List.filled_by(strand_count, strand => spot_on(lanes[strand], strand, at))
    for strand, other in spots {
      if other.distance > pencil_reach and edit @marks[strand] is some(mark) {
        mark.is_following = false
      }
    }

    spot = spots.min_by(it => it.distance) else panic("a section has strands")
    last = @marks[spot.strand]
    if spot.distance > max(last?.distance else pencil_reach, on_strand) { continue }

    // The outline of a steep cut runs along a strand, and the hair ends where they part, which is
    // the point that's furthest from the root.
    if last is some(mark) and mark.is_following and spot.length < mark.length { continue }

    // But a dot that's slid along its own strand, before any other is reached, goes where it's slid.
    is_sliding = @held == spot.strand and @strands_reached() <= 1
    is_following = spot.distance <= on_strand and not is_sliding
    @marks[spot.strand] = Mark { length: spot.length, distance: spot.distance, is_following }
  }

  @trace.push(to)
  if @strands_reached() == strand_count { @held = none }
}

fn Stroke.strands_reached(self) -> Int { @marks.count(mark => mark is not none) }

// The way that a strand would fall if it were as long as can be, so that a line that's drawn below
// the uncut hair still counts.
fn Sketch.lane(self, strand: Strand) -> List<Point> {
  path.lay(@head, strand, max_length, gravity).points()
}

// The place on a strand that's nearest to the pointer.
data Spot { strand: Strand, length: Length, distance: F64 }

fn spot_on(lane: [Point], strand: Strand, at: Point) -> Spot {
  var best = Spot { strand, length: 0, distance: F64.infinity() }, walked = 0.0
  for i in 1..lane.size {
    link = lane[i] - lane[i - 1]
    share = ((at - lane[i - 1]).dot(link) / link.length_squared()).clamp(0.0, 1.0)
    distance = (lane[i - 1] + link * share - at).length()
    if distance < best.distance {
      best = Spot { strand, length: nearest_length(walked + share * link.length()), distance }
    }

    walked += link.length()
  }

  best
}
