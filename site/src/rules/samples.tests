// Exercises and answers that many tests use. Each has the average head, a square line and a 15 cm
// guide.
import ./cut { Cut, Lift }
import ./exercise { Answer, Exercise, Task }
import ./hair { Ends }

// What a parallel cut leaves at each of these lifts. A sketch starts as the first.
pub const right_at_0: Ends = [260, 219, 183, 150, 120, 92, 69]
pub const right_at_45: Ends = [232, 201, 173, 150, 131, 117, 111]
pub const right_at_90: Ends = [185, 165, 154, 150, 152, 159, 174]

pub fn parallel_at(task: Task, lift: Lift) -> Exercise {
  Exercise { task, head: :average, cut: Cut { lift } }
}

pub fn traveling_at(task: Task, lift: Lift) -> Exercise {
  Exercise { task, head: :average, cut: Cut { lift, hold: :traveling } }
}

// An exact sketch of a parallel cut at this lift.
pub fn sketched_at(lift: Lift) -> Answer { :sketched(hair.after_cut(:average, Cut { lift }).ends) }
