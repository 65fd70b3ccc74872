import ./every_cut { drill_sketches }
import ./path
import ./samples { parallel_at }

fn sketch_of(head: Head, cut: Cut) -> Exercise { Exercise { task: :sketch, head, cut } }

fn drawn_as(head: Head, cut: Cut) -> Answer { :sketched(hair.after_cut(head, cut).ends) }

test "a sketch of another lift's shape is put down to that lift" {
  lift = each(0, 45, 135, 180)
  answer = drawn_as(:average, Cut { lift })
  expect diagnose(sketch_of(:average, Cut { lift: 90 }), answer) == :other_lift(lift)
}

test "a shaky sketch of 45° is still put down to about 45°" {
  answer = Answer.sketched([238, 196, 177, 150, 126, 122, 106])
  expect diagnose(sketch_of(:average, Cut { lift: 90 }), answer) is some(:other_lift(40..=50))
}

test "a sketch that overlooks the line's tilt, or mirrors it, is put down to the line" {
  (lift, tilt) = (each(45, 90, 135), each(0, -30))
  exercise = sketch_of(:average, Cut { lift, tilt: 30 })
  expect diagnose(exercise, drawn_as(:average, Cut { lift, tilt })) == :other_line(tilt)
}

// On the round head, the strands spend 59, 27, 9 and 1 mm on getting around the skull, from the
// crown to the guide, and the cut leaves them [206, 178, 159, 150, 154, 168, 190].
test "a sketch that lets the crown drop through the skull is put down to curvature" {
  answer = Answer.sketched([265, 205, 168, 150, 154, 168, 190])
  expect diagnose(sketch_of(:round, Cut { lift: 90 }), answer) == :no_drape
}

test "a sketch of the flat head's outline on the round head is put down to curvature" {
  cut = Cut { lift: 75 }
  answer = Answer.sketched(pictured(:round, cut, :other_head(:flat)))
  expect diagnose(sketch_of(:round, cut), answer) == :other_head(:flat)
}

test "another head's outline is pictured at the same heights as it hangs there" {
  cut = Cut { lift: 45 }
  for strand, length in pictured(:round, cut, :other_head(:flat)) {
    here = path.lay(:round, strand, length, path.gravity).tip().y
    expect here.is_near(hair.after_cut(:flat, cut).path(strand, path.gravity).tip().y, 5.0)
  }
}

// How far below the guide's end each end hangs.
fn drops(head: Head, ends: Ends) -> List<F64> {
  heights = List.filled_by(strand_count, i => path.lay(head, i, ends[i], path.gravity).tip().y)
  heights.map(y => y - heights[guide])
}

test "on every sketch that the drill sets, a slip about the head has the outline that it names" {
  set_time_limit(120s)
  head = each(Head.flat, Head.average, Head.round)
  for set in drill_sketches(head) {
    real = set.target().ends
    undraped = List.filled_by(strand_count, strand => head.root(strand).y + F64(real[strand]))
    var slips = List<(Misreading, List<F64>)>()
    slips.push((:no_drape, undraped.map(y => y - undraped[guide])))
    for other in Head.all {
      slips.push((:other_head(other), drops(other, hair.after_cut(other, set.cut).ends)))
    }

    for (slip, outline) in slips {
      ends = pictured(head, set.cut, slip)
      expect ends[guide] == real[guide]
      for strand, drop in drops(head, ends) { expect drop.is_near(outline[strand], 1.0) }
    }
  }
}

// These ends hang at the heights that the same cut leaves them on the average head.
test "another head's outline is put down to the head when the crown is short, too" {
  exercise = sketch_of(:round, Cut { lift: 180, tilt: -30, guide_cm: 14 })
  expect diagnose(exercise, :sketched([51, 83, 107, 140, 178, 219, 197])) == :other_head(:average)
}

test "a zigzag is put down to nothing" {
  answer = Answer.sketched([145, 205, 114, 150, 112, 199, 134])
  expect diagnose(sketch_of(:average, Cut { lift: 90 }), answer) is none
}

test "choosing too low a lift means that it was expected to do a higher one's work" {
  exercise = parallel_at(:choose_lift, 120)
  expect diagnose(exercise, :lifted(60)) == :other_lift(120)
}

test "a near miss on the lift isn't blamed on the head" {
  exercise = Exercise { task: :choose_lift, head: :average, cut: Cut { lift: 45, tilt: 30 } }
  expect diagnose(exercise, :lifted(60)) == :other_lift(45)
}

test "choosing the lift that would suit a square line is put down to the line" {
  exercise = Exercise { task: :choose_lift, head: :average, cut: Cut { lift: 90, tilt: 30 } }
  expect diagnose(exercise, :lifted(50)) == :other_line(0)
}

test "a wrong lift always gets an explanation" (head: Head, cut: Cut, aimed: Lift) {
  lift = cut.hold.nearest_lift(F64(aimed))
  exercise = Exercise { task: :choose_lift, head, cut }
  expect (diagnose(exercise, :lifted(lift)) is none) == exercise.is_passed_by(:lifted(lift))
}

// Both are sketches of 45° with a zigzag on top, and the nearest shape to each is that of 55°. It
// leaves 5,606 of the first one's error of 11,576, and 6,342 of the second one's 12,080.
test "a slip that accounts for just over half of the error is named, and just under half isn't" {
  exercise = sketch_of(:average, Cut { lift: 90 })
  expect diagnose(exercise, :sketched([200, 233, 141, 150, 163, 85, 143])) == :other_lift(55)
  expect diagnose(exercise, :sketched([198, 235, 139, 150, 165, 83, 145])) is none
}

test "the line goes before a lift that fits better only if it accounts for nine tenths" {
  lift = Suspect { misreading: :other_lift(45), leftover: 0 }
  for (leftover, wins) in [(100, true), (101, false)] {
    line = Suspect { misreading: :other_line(0), leftover }
    expect likeliest([lift, line], 1000) == (if wins { line } else { lift })
  }
}

test "whatever is pictured, the guide ends where the apprentice was shown" (
  head: Head,
  cut: Cut,
  misreading: Misreading,
) {
  // A traveling guide has no tilted line, and no lift outside its range, to picture.
  if cut.hold == :traveling and not misreadings(head, cut).has(misreading) { return }
  expect pictured(head, cut, misreading)[guide] == cut.guide_cm * 10
}

const traveling_90 = Cut { lift: 90, hold: :traveling }

test "a traveling guide that's sketched as if it were held parallel is put down to the hold" {
  answer = Answer.sketched([185, 165, 154, 150, 152, 159, 174])
  expect diagnose(sketch_of(:average, traveling_90), answer) == :held_parallel
}

test "a parallel cut that's sketched as if it traveled is never put down to the hold" {
  answer = drawn_as(:average, traveling_90)
  expect diagnose(sketch_of(:average, Cut { lift: 90 }), answer) != :held_parallel
}

test "75° and 105° for a traveling 90° are put down to the lift" {
  exercise = Exercise { task: :choose_lift, head: :average, cut: traveling_90 }
  expect diagnose(exercise, :lifted(each(75, 105))) == :other_lift(90)
}

test "a traveling cut is tried against its 18 other lifts, two heads, no drape and the hold" {
  tried = misreadings(:average, traveling_90).map(factor_of)
  expect Factor.all.map(factor => tried.count(it => it == factor)) == [18, 0, 3, 1]
}

test "the hold goes before a lift that fits better only if it accounts for nine tenths" {
  lift = Suspect { misreading: :other_lift(45), leftover: 0 }
  for (leftover, wins) in [(100, true), (101, false)] {
    hold = Suspect { misreading: :held_parallel, leftover }
    expect likeliest([lift, hold], 1000) == (if wins { hold } else { lift })
  }
}

test "on every traveling cut that the drill sets, a slip is recognized, and a wrong lift explained" {
  set_time_limit(120s)
  head = each(Head.flat, Head.average, Head.round)
  for set in drill_sketches(head).filter(it => it.cut.hold == :traveling) {
    for slip in [Misreading.held_parallel, Misreading.no_drape] {
      answer = Answer.sketched(pictured(head, set.cut, slip))
      expect set.is_passed_by(answer) or diagnose(set, answer) == slip
    }

    to_choose = Exercise { ..set, task: :choose_lift }
    for lift in 45..=135 by 15 {
      expect (diagnose(to_choose, :lifted(lift)) is none) == to_choose.is_passed_by(:lifted(lift))
    }
  }
}
