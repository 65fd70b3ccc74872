import ./cut { Cut }
import ./hair
import ./samples { parallel_at, traveling_at }

// A sketch of a cut at `lift`, drawn as if it were `pictured`.
fn sketch(lift: Lift, pictured: Cut, tilt: cut.Tilt = 0) -> Attempt {
  exercise = Exercise { task: :sketch, head: :average, cut: Cut { lift, tilt } }
  judge(exercise, :sketched(hair.after_cut(:average, pictured).ends))
}

fn record_of(attempts: [Attempt]) -> Record {
  var record = Record()
  for attempt in attempts { record.add(attempt) }
  record
}

test "misses count against their own angle, with the way that they lean" {
  record = record_of([
    sketch(90, Cut { lift: 45 }),
    sketch(105, Cut { lift: 80 }),
    sketch(75, Cut { lift: 75 }),
    sketch(135, Cut { lift: 135 }),
  ])
  expect record.standing(:level) == Standing { tries: 3, misses: 2, lean: -35 }
  expect record.standing(:high) == Standing { tries: 1, misses: 0, lean: none }
  expect Band.all.map(band => record.standing(band).grade().name)
    == ["untried", "untried", "misjudged", "settling", "untried", "untried", "untried", "untried"]
  expect (record.answered, record.passed) == (4, 2)
}

test "lifting too high for a shape is the same mistake as sketching too few layers" {
  exercise = parallel_at(:choose_lift, 45)
  record = record_of([judge(exercise, :lifted(90))])
  expect record.standing(:low) == Standing { tries: 1, misses: 1, lean: -45 }
}

test "a miss on the line isn't held against the angle" {
  record = record_of([sketch(90, Cut { lift: 90 }, tilt: 30)])
  expect record.standing(:level).tries == 0
  expect Factor.all.map(factor => record.misses_on(factor)) == [0, 1, 0, 0]
}

test "a miss wears off after four passes" {
  var record = record_of([sketch(90, Cut { lift: 0 })])
  var grades = List<Grade>()
  for _ in 0..4 {
    record.add(sketch(90, Cut { lift: 90 }))
    grades.push(record.standing(:level).grade())
  }

  expect grades == [:misjudged, :settling, :settling, :steady]
}

test "only the latest hundred attempts are kept, but all are counted" {
  record = record_of([sketch(90, Cut { lift: 0 })] + List.filled(100, sketch(45, Cut { lift: 45 })))
  expect (record.attempts.size, record.answered, record.passed) == (100, 101, 100)
  expect record.misses_on(:lift) == 0
}

// The record takes a verdict as it's given, so these tests choose theirs.
fn judged(lift: Lift, verdict: Verdict) -> Attempt {
  exercise = parallel_at(:sketch, lift)
  Attempt { exercise, answer: :sketched([150; 7]), verdict }
}

fn standing_after(verdicts: [Verdict]) -> Standing {
  record_of(verdicts.map(verdict => judged(90, verdict))).standing(:level)
}

test "a miss on the head neither counts against the angle nor pushes an older try out" {
  miss = Verdict.misread(each(Misreading.no_drape, Misreading.other_head(:flat)))
  expect standing_after([miss]).grade() == :untried
  expect standing_after([:passed, :passed, miss, miss, miss, miss])
    == Standing { tries: 2, misses: 0, lean: none }
}

test "a miss that nothing explains counts against the angle, but leans neither way" {
  expect standing_after([:unexplained]) == Standing { tries: 1, misses: 1, lean: none }
  expect standing_after([:unexplained, :misread(:other_lift(120))])
    == Standing { tries: 2, misses: 2, lean: 30 }
}

test "the lean is that of the last four tries only" {
  (low, high) = (Verdict.misread(:other_lift(0)), Verdict.misread(:other_lift(110)))
  expect standing_after([low, high, :passed, :passed]).lean == -35
  expect standing_after([low, high, :passed, :passed, :passed]).lean == 20
}

test "a chosen lift is a try at the picture's angle, and not at the one that was chosen" {
  exercise = parallel_at(:choose_lift, 135)
  record = record_of([judge(exercise, :lifted(45))])
  expect Band.all.map(band => record.standing(band).tries) == [0, 0, 0, 1, 0, 0, 0, 0]
}

test "each miss is counted under its own factor" {
  verdicts: List<Verdict> = [
    :passed, :unexplained, :misread(:other_lift(0)), :misread(:other_line(30)),
    :misread(:other_line(-30)), :misread(:no_drape), :misread(:no_drape),
    :misread(:other_head(:flat)),
  ]
  record = record_of(verdicts.map(verdict => judged(90, verdict)))
  expect Factor.all.map(factor => record.misses_on(factor)) == [1, 2, 3, 0]
}

test "a miss on the hold is counted, and isn't a try at any angle" {
  record =
    record_of([judge(traveling_at(:sketch, 90), :sketched([185, 165, 154, 150, 152, 159, 174]))])
  expect Factor.all.map(factor => record.misses_on(factor)) == [0, 0, 0, 1]
  expect Band.all.all(band => record.standing(band).tries == 0)
}

test "a saved traveling attempt isn't read back with a lift or a line that its hold doesn't allow" {
  for (answer, verdict, is_read) in [
    (`{"lifted": 45}`, `{"misread": {"other_lift": 135}}`, true),
    (`{"lifted": 40}`, `"unexplained"`, false),
    (`{"lifted": 45}`, `{"misread": {"other_lift": 140}}`, false),
    (`{"lifted": 45}`, `{"misread": {"other_line": 30}}`, false),
  ] {
    saved = `{"exercise": `
      + json.encode(traveling_at(:sketch, 90))
      + `, "answer": `
      + answer
      + `, "verdict": `
      + verdict
      + `}`
    expect (json.try_decode<Attempt>(saved) is not none) == is_read
  }
}

test "a traveling try belongs to 45° up to 65°, to 90° from 70° to 110°, and to 135° from 115°" {
  expect [45, 65, 70, 110, 115, 135].map(lift => band_of(traveling_at(:sketch, lift).cut).middle)
    == [45, 45, 90, 90, 135, 135]
}

test "tries with one hold neither count for the other's angle nor push its tries out" {
  miss = Attempt {
    exercise: traveling_at(:sketch, 135),
    answer: :sketched([150; 7]),
    verdict: :unexplained,
  }

  expect record_of([miss]).standing(:high).grade() == :untried

  record = record_of([miss] + List.filled(4, judged(135, :passed)))
  expect record.standing(:toward_crown) == Standing { tries: 1, misses: 1, lean: none }
  expect record.standing(:high) == Standing { tries: 4, misses: 0, lean: none }
}
