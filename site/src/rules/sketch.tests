import ./every_cut { drill_sketches }
import ./path { gravity }
import ./plane { point }
import ./samples { parallel_at }

// On the average head, the nape strand hangs straight down at x = 68.4 from y = 73, and the one
// above it at x = 82.7 from y = 50. The level line that a sketch starts as is at y = 142.
fn fresh() -> Sketch { Sketch(parallel_at(:sketch, 90)) }

fn traced(sketch: Sketch, points: [Point], grip: F64 = 6.0) -> Sketch {
  var drawn = sketch
  drawn.press(points[0], grip)
  for at in points[1..] { drawn.drag(at) }
  drawn.release()
  drawn
}

fn dot_of(sketch: Sketch, strand: Strand) -> Point {
  path.lay(sketch.head, strand, sketch.ends[strand], gravity).tip()
}

expect fresh().ends == [260, 219, 183, 150, 120, 92, 69]

test "one quick stroke marks every strand that it crosses, apart from the guide" {
  sketch = traced(fresh(), [point(20.0, 200.0), point(200.0, 200.0)])
  for strand in 0..strand_count {
    expect dot_of(sketch, strand).y.is_near(if strand == guide { 142.0 } else { 200.0 }, 1.0)
  }
}

fn true_ends(exercise: Exercise, is_upward: Bool) -> List<Point> {
  target = exercise.target()
  tips = List.filled_by(strand_count, strand => target.path(strand, gravity).tip())
  if is_upward { tips.reversed() } else { tips }
}

// Draws one line through the target's own ends, starting `run_up` millimeters outside them.
fn outline_of(exercise: Exercise, is_upward: Bool, run_up: F64 = 15.0, grip: F64 = 6.0) -> Ends {
  tips = true_ends(exercise, is_upward)
  start = tips[0] + point(if is_upward { -run_up } else { run_up }, 0.0)
  traced(Sketch(exercise), [start] + tips, grip: grip).ends
}

test "tracing the true outline passes, from either end" (head: Head, cut: Cut, is_upward: Bool) {
  exercise = Exercise { task: :sketch, head, cut }
  expect exercise.is_passed_by(:sketched(outline_of(exercise, is_upward)))
}

test "tracing the true outline passes from the nape up to a short crown, along the strands" {
  exercise = Exercise { task: :sketch, head: :average, cut: Cut { lift: 180, tilt: -30 } }
  expect exercise.is_passed_by(:sketched(outline_of(exercise, true)))
}

test "on every sketch that the drill sets, the true outline lands within 1 cm from either end" {
  set_time_limit(120s)
  is_upward = each(false, true)
  for set in drill_sketches(each(Head.flat, Head.average, Head.round)) {
    expect exercise.widest_gap(outline_of(set, is_upward), set.target().ends) <= 10
  }
}

// With these grips, a press picks up the nearest dot however far off it is, or never picks one up.
const any_dot = 1000.0
const no_dot = -1.0

test "a true outline that picks up a dot, at its first end or outside it, lands within 1 cm" {
  set_time_limit(120s)
  (is_upward, run_up) = (each(false, true), each(0.0, 15.0))
  for set in drill_sketches(each(Head.flat, Head.average, Head.round)) {
    drawn = outline_of(set, is_upward, run_up: run_up, grip: any_dot)
    expect exercise.widest_gap(drawn, set.target().ends) <= 10
  }
}

test "a line passes that begins on any of the sketch's dots, and goes on through the true ends" {
  set_time_limit(120s)
  (dot, is_upward) = (each(0..strand_count), each(false, true))
  for set in drill_sketches(each(Head.flat, Head.average, Head.round)) {
    drawn = traced(Sketch(set), [dot_of(Sketch(set), dot)] + true_ends(set, is_upward))
    expect set.is_passed_by(:sketched(drawn.ends))
  }
}

type Height = Int where 100 <= it <= 280

// A point at this height on a strand of the average head, or on its way to the floor.
fn on_lane(strand: Strand, y: Height) -> Point {
  path.lay(:average, strand, hair.length_down_to(:average, strand, F64(y)), gravity).tip()
}

test "a stroke from any dot is a line exactly when it reaches all seven strands" (
  heights: [Height; 7],
) {
  set_time_limit(120s)
  (held, unreached) = (each(0, 1, 2, 4, 5, 6), each(none, some(0), some(6)))
  if unreached == held { return }
  var points: List<Point> = [dot_of(fresh(), held)]
  for strand, y in heights {
    if unreached != strand { points.push(on_lane(strand, y)) }
  }

  ends = traced(fresh(), points).ends
  if unreached is none {
    // The crown comes first, so a stroke from its dot slides that along its own strand.
    from = if held == 0 { 1 } else { 0 }
    expect ends[from..] == traced(fresh(), points, grip: no_dot).ends[from..]
  } else {
    for strand in 0..strand_count {
      expect strand == held or ends[strand] == fresh().ends[strand]
    }
  }
}

test "a tap marks only the nearest strand, and a tap away from the hair marks none" {
  expect traced(fresh(), [point(79.0, 220.0)]).ends == [260, 219, 183, 150, 120, 170, 69]
  expect traced(fresh(), [point(250.0, 220.0)]) == fresh()
}

test "an end that's picked up slides along its own strand, even if the pointer strays" {
  sketch = traced(fresh(), [point(69.0, 143.0), point(120.0, 230.0)])
  expect sketch.ends == [260, 219, 183, 150, 120, 92, 157]
}

test "an end stops at the uncut length, and short of the scalp" {
  expect traced(fresh(), [point(69.0, 143.0), point(69.0, 900.0)]).ends[6] == 197
  expect traced(fresh(), [point(69.0, 143.0), point(69.0, -900.0)]).ends[6] == 5
}

test "a stroke that doubles back keeps its later crossing" {
  sketch = traced(fresh(), [
    point(50.0, 200.0), point(75.0, 200.0), point(75.0, 240.0), point(50.0, 240.0),
  ])
  expect sketch.ends[6] == 167
}

test "a stroke that leaves a strand, and comes back nearer the root, keeps its later crossing" {
  sketch = traced(fresh(), [
    point(75.0, 240.0), point(50.0, 240.0), point(50.0, 200.0), point(75.0, 200.0),
  ])
  expect sketch.ends[6] == 127
}

test "an interrupted stroke leaves no marks, and later moves do nothing" {
  var sketch = fresh()
  sketch.press(point(20.0, 200.0), 6.0)
  sketch.drag(point(200.0, 200.0))
  expect sketch.ends != fresh().ends and sketch.trace().size == 3
  sketch.interrupt()
  sketch.drag(point(20.0, 100.0))
  expect sketch == fresh()
}

test "Undo in the middle of a stroke takes back that stroke, and ends it" {
  var sketch = fresh()
  sketch.move_slider(0, 200)
  before = sketch.ends
  sketch.press(point(20.0, 200.0), 6.0)
  sketch.drag(point(200.0, 200.0))
  sketch.undo()
  sketch.drag(point(20.0, 100.0))
  expect sketch.ends == before and sketch.can_undo()
}

test "Undo forgets no step, however many there are" {
  var sketch = fresh()
  for step in 0..5000 { sketch.move_slider(step % 2, 100 + step % 3) }
  for _ in 0..5000 {
    expect sketch.can_undo()
    sketch.undo()
  }

  expect sketch == fresh()
}
