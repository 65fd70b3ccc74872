import ./head { Head }
import ./samples { traveling_at }

fn missed_at(lift: Lift, tilt: cut.Tilt = 0) -> Exercise {
  Exercise { task: :choose_lift, head: :average, cut: Cut { lift, tilt, guide_cm: 14 } }
}

fn lifts(pair: Pair) -> (Int, Int) { (pair.first.cut.lift, pair.second.cut.lift) }

expect lifts(after_miss(missed_at(90), :lift)) == (135, 75)
expect lifts(after_miss(missed_at(0), :lift)) == (60, 0)
expect lifts(after_miss(missed_at(180), :lift)) == (120, 180)

test "a traveling pair on the lift stays traveling, and within 45° to 135°" {
  (lift, halves) = each((45, (105, 45)), (75, (120, 60)), (120, (135, 75)), (135, (75, 135)))
  missed = traveling_at(:choose_lift, lift)
  pair = after_miss(missed, :lift)
  expect lifts(pair) == halves and pair.first.cut.hold == :traveling
}

test "a pair on the line tilts it one way and then the other, with the missed way last" {
  tilt = each(-30, 30)
  pair = after_miss(missed_at(90, tilt: tilt), :line)
  expect (pair.first.cut.tilt, pair.second.cut.tilt) == (-tilt, tilt)
  expect pair.first.task == :sketch
}

test "a pair on the hold is sketched, parallel and then traveling, with all else as it was" {
  cut = Cut { lift: 60, guide_cm: 14, hold: :traveling }
  pair = after_miss(Exercise { task: :choose_lift, head: :round, cut }, :hold)
  expect pair.first == Exercise { task: :sketch, head: :round, cut: Cut { lift: 60, guide_cm: 14 } }
  expect pair.second == Exercise { task: :sketch, head: :round, cut }
}

test "a traveling pair on the head stays traveling" {
  cut = Cut { lift: 60, hold: :traveling }
  pair = after_miss(Exercise { task: :sketch, head: :average, cut }, :curvature)
  expect pair.first.cut == cut and pair.second.cut == cut
}

test "a pair on curvature sets the flat head against the round one" {
  pair = after_miss(missed_at(90), :curvature)
  expect (pair.first.head, pair.second.head) == (Head.flat, Head.round)
}

test "on one head, copying the first half's ends never passes the second" (missed: Exercise) {
  factor = each(Factor.lift, Factor.line)
  if not can_be_misread(missed.cut, factor) { return }
  pair = after_miss(missed, factor)
  gap = exercise.widest_gap(pair.first.target().ends, pair.second.target().ends)
  expect gap > pair.second.task.tolerance
}

test "copying a pair's first half fails the second at a low lift, where lift does least" {
  missed = Exercise { task: :sketch, head: :flat, cut: Cut { lift: 20, tilt: 25, guide_cm: 12 } }
  pair = after_miss(missed, :lift)
  expect not pair.second.is_passed_by(:sketched(pair.first.target().ends))
}

test "a saved pair that differs in two things isn't read back" {
  saved = json.encode(after_miss(missed_at(90), :curvature))
  expect json.try_decode<Pair>(saved) is not none
  expect json.try_decode<Pair>(saved.replace("curvature", "line")) is none
  expect json.try_decode<Pair>(saved.replace_first("parallel", "traveling")) is none
}
