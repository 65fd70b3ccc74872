// One stroke of the pencil, from its press to its release, and where it puts each strand's end.
//
// A stroke is a line, which marks each strand that it reaches. But one that begins on a dot drags
// just that dot, until it has reached every strand. From then on it's a line too.
import ./hair { Ends }
import ./head { Head, Strand, guide, strand_count }
import ./lane { Lane, Spot }
import ./path { Length, gravity }
import ./plane { Point }

// The pencil reaches a strand by coming within this many millimeters, and nearer than to any other.
const pencil_reach = 7.0

// A pencil that's this near is right on the strand.
const on_strand = 1.0

// Where a strand is marked. `is_following` says that the pencil was right on the strand there, and
// hasn't gone out of reach of it since.
data Mark { spot: Spot, is_following: Bool }

// `before` has the sketch's ends as they were at the press, and `points` has each place that the
// pointer has been heard from.
pub type Stroke {
  pub readonly before: Ends,
  lanes: List<Lane>,
  dragged_dot: Strand?,
  marks: [Mark?; strand_count],
  points: List<Point>,
}

// `grip` is how near a dot the press has to be to pick it up.
pub fn Stroke.new(head: Head, before: Ends, pressed_at: Point, grip: F64) -> Stroke {
  Stroke {
    before,
    lanes: List.filled_by(strand_count, strand => Lane(head, strand)),
    dragged_dot: dot_near(head, before, pressed_at, grip),
    marks: [none; strand_count],
    points: [pressed_at],
  }
}

fn dot_near(head: Head, ends: Ends, at: Point, grip: F64) -> Strand? {
  distances = List.filled_by(strand_count, strand => {
    (strand, (path.lay(head, strand, ends[strand], gravity).tip() - at).length())
  })

  (strand, distance) = try distances.min_by(it => it.1)
  if strand != guide and distance <= grip { strand } else { none }
}

// Where the stroke puts a strand's end so far. It's none if it leaves that end alone.
pub fn Stroke.end_of(self, strand: Strand) -> Length? {
  match @dragged_dot {
    none => @marks[strand]?.spot.length
    some(dot) if dot == strand => @lanes[strand].spot_nearest(@pointer()).length
    some(_) => none
  }
}

// The line to show. A dot that's being dragged leaves none.
pub fn Stroke.trace(self) -> List<Point> {
  if @dragged_dot is none { @points } else { [] }
}

// A fast pointer is only heard from now and then, so this visits every millimeter on the way.
pub fn Stroke.draw(edit self, to: Point) {
  from = @pointer()
  millimeters = (to - from).length().ceil().to_int_clamped(1, 1000)
  for gone in 1..=millimeters { @visit(from.mix(to, F64(gone) / F64(millimeters))) }

  @points.push(to)
  if @strands_reached() == strand_count { @dragged_dot = none }
}

// The pencil stops following the strands that it has left, and may mark the nearest.
fn Stroke.visit(edit self, at: Point) {
  spots = @lanes.map(lane => lane.spot_nearest(at))
  for spot in spots {
    if spot.distance > pencil_reach and edit @marks[spot.strand] is some(mark) {
      mark.is_following = false
    }
  }

  nearest = spots.min_by(it => it.distance) else panic("a section has strands")
  if gets_marked(nearest, @marks[nearest.strand]) {
    @marks[nearest.strand] = Mark { spot: nearest, is_following: @follows(nearest) }
  }
}

// Whether a strand gets marked at this spot, given the mark that it has so far.
fn gets_marked(spot: Spot, so_far: Mark?) -> Bool {
  is_on_strand = spot.distance <= on_strand
  match so_far {
    // It's first marked where the pencil reaches it.
    none => spot.distance <= pencil_reach

    // The outline of a steep cut runs along a strand, and the hair ends where they part. So while
    // the pencil follows one, its mark moves only away from the root.
    some(mark) if mark.is_following => is_on_strand and spot.length >= mark.spot.length

    // Otherwise the mark moves to where the pencil comes nearest, or to its latest crossing.
    some(mark) => is_on_strand or spot.distance <= mark.spot.distance
  }
}

// Dragging a dot along its own strand, before any other is reached, isn't following an outline. So
// that strand's mark goes with the dot, up as well as down.
fn Stroke.follows(self, spot: Spot) -> Bool {
  is_placing_dot = @dragged_dot == spot.strand and @strands_reached() <= 1
  spot.distance <= on_strand and not is_placing_dot
}

fn Stroke.strands_reached(self) -> Int { @marks.count(mark => mark is not none) }

fn Stroke.pointer(self) -> Point { @points.last() else panic("a stroke begins with its press") }
