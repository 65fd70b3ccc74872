import ./cut { Cut }
import ./diagnosis { Factor }
import ./record { Band, band_of, judge }
import ./samples { sketched_at, traveling_at }

fn right(course: Course) -> Answer {
  exercise = course.step.exercise()
  match exercise.task {
    :sketch => :sketched(exercise.target().ends)
    :choose_lift => :lifted(exercise.cut.lift)
  }
}

fn play(edit course: Course, answer: Answer) {
  course.submit(answer)
  course.advance(course.number)
}

test "a pass leads to a fresh exercise of the other kind" {
  var course = Course()
  play(edit course, right(course))
  expect course.step is :single(Exercise { task: :choose_lift, .. })
  expect (course.number, course.record.passed) == (2, 1)
}

test "a miss leads through both halves of a pair, and then to a fresh exercise" {
  var course = Course()
  play(edit course, sketched_at(45))
  expect course.step is :first_of(_) and course.step.exercise().cut == Cut { lift: 135 }
  play(edit course, right(course))
  expect course.step is :second_of(_) and course.step.exercise().cut == Cut { lift: 75 }
  play(edit course, right(course))
  expect course.step is :single(_) and course.owed.is_empty()
}

test "misses inside a pair earn one more, which waits until after a fresh exercise" {
  var course = Course()
  for _ in 0..3 { play(edit course, sketched_at(0)) }
  expect course.step is :single(_) and course.owed.size == 1
  play(edit course, right(course))
  expect course.step is :first_of(_) and course.step.exercise().cut == Cut { lift: 120 }
}

test "a miss that nothing explains earns no pair" {
  var course = Course()
  play(edit course, :sketched([145, 205, 114, 150, 112, 199, 134]))
  expect course.step is :single(_) and course.record.passed == 0
}

test "a course reads back as it was saved, at any point" (answers: [Answer; 3]) {
  var course = Course()
  for answer in answers {
    course.advance(1)
    course.submit(answer)
    expect json.try_decode<Course>(json.encode(course)) == course
  }
}

// A sketch that follows a misreading exactly, so that it's put down to that misreading's factor.
fn misread_as(course: Course, misreading: diagnosis.Misreading) -> Answer {
  exercise = course.step.exercise()
  :sketched(diagnosis.pictured(exercise.head, exercise.cut, misreading))
}

fn waiting(course: Course) -> List<Factor> { course.owed.map(pair => pair.factor) }

// Both halves of a pair are missed, one on the line and one on the head.
fn owing_line_and_head() -> Course {
  missed = Exercise { task: :sketch, head: :round, cut: Cut { lift: 90, tilt: 30 } }
  var course = Course { step: :first_of(pair.after_miss(missed, :line)) }
  play(edit course, misread_as(course, :other_line(0)))
  play(edit course, misread_as(course, :no_drape))
  course
}

test "pairs on the line, the head and the lift wait together, and are each shown in their turn" {
  var course = owing_line_and_head()
  expect waiting(course) == [:line, :curvature]

  course.step = :single(picker.opener)
  course.submit(sketched_at(45))
  expect waiting(course) == [:line, :curvature, :lift]

  var shown = List<Text>()
  for _ in 0..10 {
    course.advance(1)
    shown.push(match course.step {
      :single(_) => "fresh"
      :first_of(pair) => "{pair.factor.name} 1"
      :second_of(pair) => "{pair.factor.name} 2"
    })

    course.submit(right(course))
  }

  expect shown.join(", ")
    == "line 1, line 2, fresh, curvature 1, curvature 2, fresh, lift 1, lift 2, fresh, fresh"
}

test "a later miss replaces the waiting pair on its own factor, and no other" {
  var course = owing_line_and_head()
  on_the_head = course.owed[1]
  later = Exercise { task: :sketch, head: :average, cut: Cut { lift: 45, tilt: 30 } }
  course.step = :single(later)
  course.submit(misread_as(course, :other_line(0)))
  expect course.owed == [pair.after_miss(later, :line), on_the_head]
}

// An answer at the far end of the hold's lifts.
fn far_off(course: Course) -> Answer {
  exercise = course.step.exercise()
  lift = if exercise.cut.lift < 90 { exercise.cut.hold.highest } else { exercise.cut.hold.lowest }
  if exercise.task == :sketch { misread_as(course, :other_lift(lift)) } else { :lifted(lift) }
}

test "someone who keeps missing the lift still gets the pair for a mistake about the head" {
  var course = Course()
  play(edit course, far_off(course))
  play(edit course, misread_as(course, :no_drape))
  expect waiting(course) == [:curvature]

  var shown = Set<Factor>()
  for _ in 0..30 {
    play(edit course, far_off(course))
    if course.step is :first_of(pair) { shown.add(pair.factor) }
  }

  expect shown.has(:curvature)
}

type Habit = careful | misreads_lift | misreads_line | misreads_head | misreads_hold

fn answer_with(habit: Habit, course: Course) -> Answer {
  match habit {
    :careful => right(course)
    :misreads_lift => far_off(course)
    :misreads_line => misread_as(course, :other_line(0))
    :misreads_head => misread_as(course, :no_drape)
    :misreads_hold => misread_as(course, :held_parallel)
  }
}

test "the longest wait is for the rest of a pair, three more, and a fresh exercise after each" {
  var course = Course {
    step: :first_of(
      pair.after_miss(Exercise { ..traveling_at(:sketch, 90), head: :flat }, :curvature)
    ),
    owed: [Factor.line, Factor.lift, Factor.curvature].map(
      it => pair.after_miss(picker.opener, it)
    ),
  }

  play(edit course, misread_as(course, :held_parallel))
  expect waiting(course) == [:line, :lift, :curvature, :hold]
  for _ in 1..12 {
    expect waiting(course).has(:hold)
    play(edit course, right(course))
  }

  expect course.number == 13 and course.step is :first_of(Pair { factor: :hold, .. })
}

fn record_with_passes(passes: Int) -> Record {
  var record = Record()
  for _ in 0..passes { record.add(judge(picker.opener, sketched_at(90))) }
  record
}

test "whatever is missed afterward, a mistake brings a pair on its factor within twelve exercises" {
  set_time_limit(120s)
  var rng = random.new(each(0..20))
  missed = Exercise { task: :sketch, head: :round, cut: Cut { lift: 90, tilt: 30 } }
  var course = Course {
    step: :first_of(pair.after_miss(missed, :line)),
    owed: [pair.after_miss(traveling_at(:sketch, 90), :hold)],
    record: record_with_passes(each(0, 9)),
  }

  var missed_at = Map<Factor, Int>()
  for _ in 0..36 {
    course.submit(answer_with(Habit.all[rng.below(Habit.all.size)], course))
    if course.attempt?.blamed_factor() is some(factor) and not missed_at.has(factor) {
      missed_at[factor] = course.number
    }

    course.advance(course.number)
    if course.step is :first_of(pair) { _ = missed_at.swap_remove(pair.factor) }
    expect missed_at.all((_, number) => course.number - number < 12)
  }
}

test "a second answer to an exercise changes nothing" {
  var course = Course()
  course.submit(sketched_at(45))
  missed = course
  course.submit(right(course))
  expect course == missed and course.record.answered == 1
}

// The whole drill, against an apprentice who pictures 45° too little lift around one angle.
test "the drill finds the one angle that's misjudged, and the way that it leans" {
  (weak, seed) = (each(Band.low, Band.level, Band.high, Band.uniform), each(0..3))
  var course = Course()
  for _ in 0..80 {
    exercise = course.step.exercise()
    lift = exercise.cut.lift
    course.submit(
      if band_of(exercise.cut) != weak {
        right(course)
      } else if exercise.task == :sketch {
        misread_as(course, :other_lift(max(lift - 45, weak.hold.lowest)))
      } else {
        :lifted(min(lift + 45, weak.hold.highest))
      }
    )

    course.advance(1000 * seed + course.number)
  }

  expect Band.all.filter(band => course.record.standing(band).grade() == :misjudged) == [weak]
  expect course.record.standing(weak).lean is some(-55..=-25)
}

test "a saved course isn't read back with two pairs on one factor, or another exercise's result" {
  on_lift = pair.after_miss(picker.opener, :lift)
  expect json.try_decode<Course>(json.fill(`{"owed": [?]}`, on_lift)) is not none
  expect json.try_decode<Course>(json.fill(`{"owed": ?}`, [on_lift, on_lift])) is none

  for exercise in [picker.opener, on_lift.first] {
    saved = json.fill(`{"attempt": ?}`, record.judge(exercise, sketched_at(45)))
    expect (json.try_decode<Course>(saved) is none) == (exercise != picker.opener)
  }
}
