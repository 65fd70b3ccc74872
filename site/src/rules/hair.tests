import ./head { guide }

fn hem_heights(hair: Hair) -> List<F64> {
  List.filled_by(strand_count, strand => hair.path(strand, gravity).tip().y)
}

fn spread(heights: [F64]) -> F64 { (heights.max() else 0.0) - (heights.min() else 0.0) }

test "uncut hair hangs level" (head: Head) {
  expect hem_heights(uncut(head)).all(y => y.is_near(270.0, 0.5))
}

test "a square cut with no lift leaves one level line" (head: Head) {
  expect spread(hem_heights(after_cut(head, Cut { lift: 0 }))) <= 1.0
}

test "the higher the lift, the further apart the ends hang" (head: Head) {
  spreads = [0, 45, 90, 135, 180].map(lift => spread(hem_heights(after_cut(head, Cut { lift }))))
  for i in 1..spreads.size { expect spreads[i] > spreads[i - 1] + 30.0 }
}

// On the average head, the roots are 56.9, 76.5, 87.9, 91.9, 90.4, 82.7 and 68.4 mm back from the
// middle, so a line 150 mm behind the guide's root is 241.9 mm back.
expect after_cut(:average, Cut { lift: 90 }).ends == [185, 165, 154, 150, 152, 159, 174]

// Tilting that line by -30° brings it in by 0.577 mm for each millimeter above the guide. The roots
// are 78, 56 and 29 mm above it, and 29, 56 and 79 mm below it.
expect after_cut(:average, Cut { lift: 90, tilt: -30 }).ends == [140, 133, 137, 150, 168, 192, 197]

test "the nape falls out of a section that's held straight up, and keeps its length" {
  expect after_cut(:average, Cut { lift: 180 }).ends[6] == 270 - 73
}

test "every cut leaves the guide at its length, and no strand shaved off" (head: Head, cut: Cut) {
  ends = after_cut(head, cut).ends
  expect ends[guide] == cut.guide_cm * 10
  expect ends.all(length => length >= 8)
}

// This is the closest that the scissors come to the scalp.
expect after_cut(:round, Cut { lift: 180, tilt: -30, guide_cm: 12 }).ends[0] == 8

test "cutting further out than before doesn't bring hair back" {
  short = after_cut(:round, Cut { lift: 90, guide_cm: 12 })
  expect short.trimmed(Cut { lift: 90, guide_cm: 20 }) == short
}
