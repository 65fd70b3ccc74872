fn after(cuts: [Cut]) -> FreeCut {
  var work = FreeCut(:average)
  for cut in cuts { work = work.trimmed(cut) }
  work
}

test "uncut hair makes no question" { expect after([]).question() is none }

test "a cut that takes away all trace of the earlier ones is the question, whatever their hold" {
  earlier = Cut { lift: 90, guide_cm: 19, hold: each(cut.Hold.parallel, cut.Hold.traveling) }
  asked = after([earlier, Cut { lift: 90 }]).question() else panic("there's no question")
  expect asked.cut == Cut { lift: 90 }
  expect asked.target().ends == [185, 165, 154, 150, 152, 159, 174]
}

test "a shape that two cuts share makes no question, in either order" {
  (low, level) = (Cut { lift: 45 }, Cut { lift: 90 })
  expect after([low, level]).hair.ends == [185, 165, 154, 150, 131, 117, 111]
  expect after([low, level]).question() is none and after([level, low]).question() is none
}

// At 70° with a 12 cm guide, the crown is 18.0 cm. At 100° with a 15 cm one, the nape is 18.7 cm.
test "an earlier cut may leave a strand just as long as the last would, but no shorter" {
  uniform = Cut { lift: 90, guide_cm: 18, hold: :traveling }
  expect after([uniform, Cut { lift: 70, guide_cm: 12 }]).question() is not none

  nearly = after([uniform, Cut { lift: 100 }])
  expect exercise.widest_gap(nearly.hair.ends, after([Cut { lift: 100 }]).hair.ends) == 7
  expect nearly.question() is none
}
