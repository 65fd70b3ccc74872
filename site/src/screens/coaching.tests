// The coaching states rules of thumb. These check that the hair really follows them.
import ../rules/cut { Lift }
import ../rules/hair { after_cut, uncut }

test "more lift never leaves the crown longer, or the nape shorter" (
  head: Head,
  cut: Cut,
  lift: Lift,
) {
  (low, high) = (min(lift, cut.lift), max(lift, cut.lift))
  lower = after_cut(head, Cut { ..cut, lift: low }).ends
  higher = after_cut(head, Cut { ..cut, lift: high }).ends
  expect higher[0] <= lower[0] and higher[6] >= lower[6]
}

test "a line that leans away from the crown leaves it longer, and the nape no longer" (
  head: Head,
  cut: Cut,
) {
  square = after_cut(head, Cut { ..cut, tilt: 0 }).ends
  away = after_cut(head, Cut { ..cut, tilt: 30 }).ends
  toward = after_cut(head, Cut { ..cut, tilt: -30 }).ends
  expect toward[0] < square[0] < away[0] and toward[6] >= square[6] >= away[6]
}

test "held overhead, the crown is shortest and the nape keeps its length" (head: Head) {
  ends = after_cut(head, Cut { lift: each(165, 180), guide_cm: each(13, 16) }).ends
  expect ends.min() == ends[0] and ends[6] == uncut(head).ends[6]
}
