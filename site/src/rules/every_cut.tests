// The geometry is in floating point, which the proofs don't follow. But the controls allow only
// 12,987 parallel cuts and 513 traveling ones, so these tests try them all.
import ./cut { Cut, Lift }
import ./diagnosis { Factor }
import ./exercise { Exercise, widest_gap }
import ./hair
import ./head { Head, guide, strand_count }
import ./pair
import ./sketch { Sketch }

fn every_lift() -> List<Lift> { List.filled_by(37, step => step * 5) }

// The 481 parallel sketches on one head with one guide length.
pub fn parallel_sketches(head: Head, guide_cm: cut.GuideLength) -> List<Exercise> {
  var found = List<Exercise>()
  for lift in every_lift() {
    for tilt in -30..=30 by 5 {
      found.push(Exercise { task: :sketch, head, cut: Cut { lift, tilt, guide_cm } })
    }
  }

  found
}

// The 19 traveling ones.
pub fn traveling_sketches(head: Head, guide_cm: cut.GuideLength) -> List<Exercise> {
  List.filled_by(19, step => {
    Exercise { task: :sketch, head, cut: Cut { lift: 45 + step * 5, guide_cm, hold: :traveling } }
  })
}

pub fn sketches_on(head: Head, guide_cm: cut.GuideLength) -> List<Exercise> {
  parallel_sketches(head, guide_cm) + traveling_sketches(head, guide_cm)
}

// The 184 sketches on one head that the drill can set, fresh or in a pair. They're for the tests
// that take too long on every cut. Generated cuts won't do, since they seldom have a high lift.
pub fn drill_sketches(head: Head) -> List<Exercise> {
  [13, 14, 15, 16]
    .flat_map(guide_cm => sketches_on(head, guide_cm))
    .filter(exercise => { exercise.cut.lift % 15 == 0 and exercise.cut.tilt % 30 == 0 })
}

test "every parallel cut ends each strand on its line, or leaves it whole and short of the line" {
  set_time_limit(120s)
  head = each(Head.flat, Head.average, Head.round)
  uncut = hair.uncut(head)
  for exercise in parallel_sketches(head, each(12..=20)) {
    (target, line) = (exercise.target(), exercise.cut.line(head))
    expect target.ends[guide] == exercise.cut.guide_cm * 10
    for strand in 0..strand_count {
      overshoot = line.overshoot(target.path(strand, exercise.cut.pull()).tip())
      expect overshoot < 0.51 and (overshoot > -0.51 or target.ends[strand] == uncut.ends[strand])
    }
  }
}

test "every target can be sketched exactly" {
  set_time_limit(120s)
  for exercise in sketches_on(each(Head.flat, Head.average, Head.round), each(12..=20)) {
    target = exercise.target().ends
    var sketch = Sketch(exercise)
    for strand, length in target { sketch.move_slider(strand, length) }
    expect sketch.ends == target
  }
}

// The lift control starts at least 45° off, so it can't pass untouched.
test "no two lifts that are 45° or more apart leave shapes within 1.5 cm" {
  set_time_limit(120s)
  (head, guide_cm) = (each(Head.flat, Head.average, Head.round), each(12..=20))
  var rows: List<List<Cut>> = [traveling_sketches(head, guide_cm).map(exercise => exercise.cut)]
  for tilt in -30..=30 by 5 {
    rows.push(every_lift().map(lift => Cut { lift, tilt, guide_cm }))
  }

  for cuts in rows {
    shapes = cuts.map(cut => hair.after_cut(head, cut).ends)
    for high in 9..shapes.size {
      for low in 0..=high - 9 { expect widest_gap(shapes[low], shapes[high]) > 15 }
    }
  }
}

test "in every pair on the lift or the line, the first half's ends don't pass the second" {
  set_time_limit(120s)
  for missed in sketches_on(each(Head.flat, Head.average, Head.round), each(12..=20)) {
    for factor in [Factor.lift, Factor.line] {
      // The tilt that was missed only decides the order of a pair on the line.
      if factor == :line and (missed.cut.tilt != 0 or missed.cut.hold == :traveling) { continue }
      halves = pair.after_miss(missed, factor)
      expect widest_gap(halves.first.target().ends, halves.second.target().ends) > 20
    }
  }
}

// A level cutting line leaves both heads the same lengths, and then it's the drape that differs.
fn are_alike(halves: pair.Pair) -> Bool {
  (first, second) = (halves.first.target(), halves.second.target())
  redrawn = diagnosis.pictured(second.head, halves.second.cut, :other_head(first.head))
  widest_gap(first.ends, second.ends) <= 15 and widest_gap(redrawn, second.ends) <= 15
}

// After a miss on the flat head, the round one comes first. In that order, these two differ by
// exactly 1.5 cm. The drill sets neither, since its guides are 13 to 16 cm.
const alike_on_flat: List<Cut> = [
  Cut { lift: 130, tilt: -30, guide_cm: 12 },
  Cut { lift: 135, tilt: -30, guide_cm: 12 },
]

test "in every pair on the head but two, some strand's length or outline differs by over 1.5 cm" {
  set_time_limit(120s)
  (head, guide_cm) = (each(Head.flat, Head.average, Head.round), each(12..=20))
  for missed in sketches_on(head, guide_cm) {
    is_exception = head == :flat and alike_on_flat.has(missed.cut)
    expect are_alike(pair.after_miss(missed, :curvature)) == is_exception
  }
}

test "in a pair on the hold, the first half's ends pass the second only on the flat head" {
  head = each(Head.average, Head.round)
  for missed in drill_sketches(head).filter(it => it.cut.hold == :traveling) {
    halves = pair.after_miss(missed, :hold)
    expect widest_gap(halves.first.target().ends, halves.second.target().ends) > 20
  }
}
