import ./record { band_of, bands_of, judge }
import ./samples { parallel_at, traveling_at }

fn picks(record: Record) -> List<Exercise> {
  var rng = random.new(7), picked = List<Exercise>()
  for _ in 0..600 { picked.push(pick(record, edit rng)) }
  picked
}

// Two tries at each of the five angles, all passed apart from those at `missed`.
fn record_missing(missed: Lift?) -> Record {
  var record = Record()
  for lift in [0, 0, 45, 45, 90, 90, 135, 135, 180, 180] {
    exercise = parallel_at(:choose_lift, lift)
    record.add(judge(exercise, :lifted(if lift == missed { (lift + 90) % 180 } else { lift })))
  }

  record
}

test "a misjudged angle comes up about two times in three, and the rest aren't forgotten" {
  missed = each(45, 135)
  picked = picks(record_missing(missed))
  for band in bands_of(:parallel) {
    count = picked.count(exercise => band_of(exercise.cut) == band)
    if band.middle == missed { expect 360 < count < 440 } else { expect 25 < count < 75 }
  }
}

test "a beginner gets square lines on the average head" {
  expect picks(Record()).all(exercise => exercise.cut.tilt == 0 and exercise.head == :average)
}

test "after a few passes, every head, tilt and lift comes up" {
  picked = picks(record_missing(none))
  expect Set.of(picked.map(exercise => exercise.head)).size == 3
  expect Set.of(picked.map(exercise => exercise.cut.tilt)).size == 3
  expect Set.of(picked.map(exercise => exercise.cut.lift)).size == 13
}

test "hair that's held down is never set as a sketch" {
  expect picks(Record()).all(exercise => (exercise.task == :sketch) == (exercise.cut.lift >= 30))
}

fn record_with(passes: Int, misses: Int) -> Record {
  var record = Record()
  (passed, missed) =
    (judge(opener, :sketched(opener.target().ends)), judge(opener, :sketched([9; 7])))
  for _ in 0..passes { record.add(passed) }
  for _ in 0..misses { record.add(missed) }
  record
}

test "tilted lines come in at the third pass and other heads at the sixth, and misses don't count" {
  (passes, tilts, heads) = each((0, 1, 1), (2, 1, 1), (3, 3, 1), (5, 3, 1), (6, 3, 3))
  picked = picks(record_with(passes, each(0, 7)))
  expect Set.of(picked.map(exercise => exercise.cut.tilt)).size == tilts
  expect Set.of(picked.map(exercise => exercise.head)).size == heads
}

test "an untried angle comes up more than one that's settling, and that more than a steady one" {
  var record = Record()
  for lift in [0, 0, 45, 135, 135, 180, 180] {
    record.add(judge(parallel_at(:choose_lift, lift), :lifted(lift)))
  }

  // The weights are 1, 3, 5, 1 and 1, so 600 picks should give about 55, 164, 273, 55 and 55.
  picked = picks(record)
  counts = Band.all.map(band => picked.count(exercise => band_of(exercise.cut) == band))
  expect 30 < counts[0] < 80 and 130 < counts[1] < 200 and 235 < counts[2] < 310
}

test "guides of 13 to 16 cm come up" {
  expect Set.of(picks(Record()).map(exercise => exercise.cut.guide_cm)) == Set.of([13, 14, 15, 16])
}

test "no exercise is traveling at eight passes, and at nine every kind is, on a square line" {
  misses = each(0, 1)
  expect picks(record_with(8, misses)).all(exercise => exercise.cut.hold == :parallel)

  picked = picks(record_with(9, misses)).filter(exercise => exercise.cut.hold == :traveling)
  expect Set.of(picked.map(it => it.cut.lift)) == Set.of([45, 60, 75, 90, 105, 120, 135])
  expect Set.of(picked.map(it => it.head)).size == 3
  expect picked.all(
    it => it.cut.tilt == 0 and it.task == (if misses == 0 { :choose_lift } else { :sketch })
  )
}

test "a traveling angle is picked by the same weights as a parallel one" {
  var record = record_missing(none)
  for (lift, chosen) in [(45, 45), (45, 45), (135, 90)] {
    exercise = traveling_at(:choose_lift, lift)
    record.add(judge(exercise, :lifted(chosen)))
  }

  // Six angles weigh 1, one 5 and one 8, so 600 picks should give about 32 each, 158 and 253.
  picked = picks(record)
  counts = Band.all.map(band => picked.count(exercise => band_of(exercise.cut) == band))
  expect counts[..6].all(count => 15 < count < 50)
    and 125 < counts[6] < 190
    and 215 < counts[7] < 290
}

test "the lift control takes its hold's starts in turn, and moves one that's too near the answer" {
  (cut, starts): (Cut, List<Int>) = each(
    (Cut { lift: 0 }, [90, 45, 90, 135, 180, 90]),
    (Cut { lift: 120 }, [0, 45, 0, 45, 180, 0]),
    (Cut { lift: 85, hold: :traveling }, [135, 135, 135, 135, 135, 135]),
    (Cut { lift: 90, hold: :traveling }, [45, 45, 135, 45, 45, 135]),
    (Cut { lift: 135, hold: :traveling }, [45, 90, 45, 45, 90, 45]),
  )
  exercise = Exercise { task: :choose_lift, head: :average, cut }
  expect List.filled_by(6, number => starting_lift(exercise, number)) == starts
}
