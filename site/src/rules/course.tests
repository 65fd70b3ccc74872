import ./cut { Cut }
import ./hair

fn right(course: Course) -> Answer {
  exercise = course.step.exercise()
  match exercise.task {
    :sketch => :sketched(exercise.target().ends)
    :choose_lift => :lifted(exercise.cut.lift)
  }
}

fn sketched_at(lift: cut.Lift) -> Answer { :sketched(hair.after_cut(:average, Cut { lift }).ends) }

fn play(edit course: Course, answer: Answer) {
  course.submit(answer)
  course.advance(course.number)
}

test "a pass leads to a fresh exercise of the other kind" {
  var course = Course()
  play(edit course, right(course))
  expect course.step is :single(Exercise { task: :choose_lift, .. })
  expect (course.number, course.record.passed) == (2, 1)
}

test "a miss leads through both halves of a pair, and then to a fresh exercise" {
  var course = Course()
  play(edit course, sketched_at(45))
  expect course.step is :first_of(_) and course.step.exercise().cut == Cut { lift: 135 }
  play(edit course, right(course))
  expect course.step is :second_of(_) and course.step.exercise().cut == Cut { lift: 75 }
  play(edit course, right(course))
  expect course.step is :single(_) and course.owed.is_empty()
}

test "misses inside a pair earn one more, which waits until after a fresh exercise" {
  var course = Course()
  for _ in 0..3 { play(edit course, sketched_at(0)) }
  expect course.step is :single(_) and course.owed.size == 1
  play(edit course, right(course))
  expect course.step is :first_of(_) and course.step.exercise().cut == Cut { lift: 120 }
}

test "a miss that nothing explains earns no pair" {
  var course = Course()
  play(edit course, :sketched([145, 205, 114, 150, 112, 199, 134]))
  expect course.step is :single(_) and course.record.passed == 0
}

test "a course reads back as it was saved, at any point" (answers: [Answer; 3]) {
  var course = Course()
  for answer in answers {
    course.advance(1)
    course.submit(answer)
    expect json.try_decode<Course>(json.encode(course)) == course
  }
}
