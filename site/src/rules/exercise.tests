import ./samples { parallel_at, traveling_at }

// The target's ends are [185, 165, 154, 150, 152, 159, 174].
test "a sketch passes if every end is within 2 cm, and fails if just one isn't" {
  exercise = parallel_at(:sketch, 90)
  expect exercise.is_passed_by(:sketched([205, 145, 174, 150, 132, 179, 154]))
  expect not exercise.is_passed_by(:sketched([206, 165, 154, 150, 152, 159, 174]))
  expect not exercise.is_passed_by(:sketched([185, 165, 154, 150, 152, 159, 153]))
}

test "a lift other than the target's own passes if it lands close enough" {
  lifts = List.filled_by(37, step => step * 5)
  passing = lifts.filter(lift => parallel_at(:choose_lift, 90).is_passed_by(:lifted(lift)))
  expect passing == [80, 85, 90, 95, 100]
}

test "with a traveling guide, 80° and 100° pass for 90°, with the crown exactly 1.5 cm out" {
  exercise = traveling_at(:choose_lift, 90)

  lifts = List.filled_by(19, step => 45 + step * 5)
  expect lifts.filter(lift => exercise.is_passed_by(:lifted(lift))) == [80, 85, 90, 95, 100]
  expect [80, 100].map(lift => exercise.offsets(:lifted(lift))[0]) == [15, -15]
}

test "a lift that's 45° off never passes" (head: Head, cut: Cut, aimed: Lift) {
  lift = cut.hold.nearest_lift(F64(aimed))
  exercise = Exercise { task: :choose_lift, head, cut }
  expect (lift - cut.lift).abs() < 45 or not exercise.is_passed_by(:lifted(lift))
}
