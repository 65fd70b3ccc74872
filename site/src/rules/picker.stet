// Picks fresh exercises, and comes back most often to the angles that an apprentice misjudges.
import random { Rng }
import ./cut { Cut, Hold, Lift, Tilt }
import ./exercise { Exercise, Task }
import ./head { Head }
import ./record { Band, Grade, Record }

pub const opener = Exercise { task: :sketch, head: :average, cut: Cut { lift: 90 } }

// One factor comes in at a time, after this many passes.
pub const passes_before_tilts = 3
pub const passes_before_heads = 6
pub const passes_before_traveling = 9

table weight(grade: Grade) -> F64 {
  :misjudged => 8.0
  :untried   => 5.0
  :settling  => 3.0
  :steady    => 1.0
}

// A misjudged angle is the likeliest to come up, and no angle is ever dropped.
claim every grade: Grade {
  weight(grade) > 0.0 and (grade == :misjudged or weight(grade) < weight(:misjudged))
}

pub fn pick(record: Record, edit rng: Rng) -> Exercise {
  // A beginner never gets a tilted line, another head or a traveling guide from here.
  claim if record.passed < 3 { result.cut.tilt == 0 }
  claim if record.passed < 6 { result.head == :average }
  claim if record.passed < 9 { result.cut.hold == :parallel }
  claim if result.task == :sketch { result.cut.lift >= 30 }

  bands = Band.all.filter(it => it.hold == :parallel or record.passed >= passes_before_traveling)
  weights = bands.map(band => weight(record.standing(band).grade()))
  band = bands[rng.weighted(weights) else panic("every band has a weight")]
  lifts = [band.middle - 15, band.middle, band.middle + 15].filter(lift => band.hold.allows(lift))
  is_square = not band.hold.can_tilt or record.passed < passes_before_tilts
  tilts: List<Tilt> = if is_square { [0] } else { [-30, 0, 0, 30] }
  heads: List<Head> = if record.passed < passes_before_heads { [:average] } else { Head.all }

  Exercise {
    task: task_for(band, record),
    head: one_of(heads, edit rng),
    cut: Cut {
      lift: one_of(lifts, edit rng),
      tilt: one_of(tilts, edit rng),
      guide_cm: rng.between(13, 16),
      hold: band.hold,
    },
  }
}

// The tasks take turns. But hair that's held down already hangs as it will fall, which leaves
// nothing to sketch.
fn task_for(band: Band, record: Record) -> Task {
  if band == :down or record.answered % 2 == 1 { :choose_lift } else { :sketch }
}

fn one_of<T: Copy>(choices: [T], edit rng: Rng) -> T { choices[rng.below(choices.size)] }

// The lift control starts at every this many degrees of its hold's range, and at least this far
// from the answer.
const start_gap = 45

pub fn start_count(hold: Hold) -> Int { (hold.highest - hold.lowest) / start_gap + 1 }

// Where the lift control starts. It's never near the answer, and varies so as not to hint at it:
// `number` takes the hold's starts in turn.
pub fn starting_lift(exercise: Exercise, number: Int) -> Lift {
  claim (result - exercise.cut.lift).abs() >= 45 and exercise.cut.hold.allows(result)

  (hold, answer) = (exercise.cut.hold, exercise.cut.lift)
  in_turn = hold.lowest + start_gap * number.floor_mod(start_count(hold))

  // A start that's too near moves a right angle away, or else to the end of the range that's clear.
  moved = if in_turn < 90 { in_turn + 90 } else { in_turn - 90 }
  for start in [in_turn, moved, hold.lowest] {
    if hold.allows(start) and (start - answer).abs() >= start_gap { return start }
  }

  hold.highest
}
