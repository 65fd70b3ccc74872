import ./cut { Cut }
import ./hair

// A sketch of a cut at `lift`, drawn as if it were `pictured`.
fn sketch(lift: Lift, pictured: Cut, tilt: cut.Tilt = 0) -> Attempt {
  exercise = Exercise { task: :sketch, head: :average, cut: Cut { lift, tilt } }
  judge(exercise, :sketched(hair.after_cut(:average, pictured).ends))
}

fn record_of(attempts: [Attempt]) -> Record {
  var record = Record()
  for attempt in attempts { record.add(attempt) }
  record
}

test "misses count against their own angle, with the way that they lean" {
  record = record_of([
    sketch(90, Cut { lift: 45 }),
    sketch(105, Cut { lift: 80 }),
    sketch(75, Cut { lift: 75 }),
    sketch(135, Cut { lift: 135 }),
  ])
  expect record.standing(:level) == Standing { tries: 3, misses: 2, drift: -35 }
  expect record.standing(:high) == Standing { tries: 1, misses: 0, drift: none }
  expect Band.all.map(band => record.standing(band).grade().name)
    == ["untried", "untried", "misjudged", "settling", "untried"]
  expect (record.answered, record.passed) == (4, 2)
}

test "lifting too high for a shape is the same mistake as sketching too few layers" {
  exercise = Exercise { task: :choose_lift, head: :average, cut: Cut { lift: 45 } }
  record = record_of([judge(exercise, :lifted(90))])
  expect record.standing(:low) == Standing { tries: 1, misses: 1, drift: -45 }
}

test "a miss on the line isn't held against the angle" {
  record = record_of([sketch(90, Cut { lift: 90 }, tilt: 30)])
  expect record.standing(:level).tries == 0
  expect Factor.all.map(factor => record.misses_on(factor)) == [0, 1, 0]
}

test "a miss wears off after four passes" {
  var record = record_of([sketch(90, Cut { lift: 0 })])
  var grades = List<Grade>()
  for _ in 0..4 {
    record.add(sketch(90, Cut { lift: 90 }))
    grades.push(record.standing(:level).grade())
  }

  expect grades == [:misjudged, :settling, :settling, :steady]
}

test "only the latest hundred attempts are kept, but all are counted" {
  record = record_of([sketch(90, Cut { lift: 0 })] + List.filled(100, sketch(45, Cut { lift: 45 })))
  expect (record.attempts.size, record.answered, record.passed) == (100, 101, 100)
  expect record.misses_on(:lift) == 0
}
