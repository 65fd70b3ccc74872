// One question of the drill, and how an answer to it is judged.
import json { Json }
import ./cut { Cut, Lift }
import ./hair { Ends, Hair }
import ./head { Head, strand_count }

// `tolerance` is how many millimeters any one strand may be off. A freehand sketch gets more room.
pub table Task | tolerance: Int {
  sketch       | 20
  choose_lift  | 15
}

pub Task is Json

// An exercise holds a cut and no shape, so its target can only be something that a cut leaves.
pub data Exercise { task: Task, head: Head, cut: Cut }
pub Exercise is Json

pub type Answer = sketched(Ends) | lifted(Lift)
pub Answer is Json

pub fn Exercise.target(self) -> Hair {
  claim result == hair.uncut(@head).trimmed(@cut) and result.head == @head

  hair.after_cut(@head, @cut)
}

// The right answer, which the result shows.
pub fn Exercise.solution(self) -> Answer {
  claim (result is :sketched(_)) == (@task == :sketch)
  claim @offsets(result).all(offset => offset == 0) and @cut_made(result) == @cut

  match @task {
    :sketch => :sketched(@target().ends)
    :choose_lift => :lifted(@cut.lift)
  }
}

// The cut that's made once the answer is in. The lift is all that an apprentice chooses.
pub fn Exercise.cut_made(self, answer: Answer) -> Cut {
  match answer {
    :sketched(_) => @cut
    :lifted(lift) => Cut { ..@cut, lift }
  }
}

// Where the hair really ends.
pub fn Exercise.outcome(self, answer: Answer) -> Hair { hair.after_cut(@head, @cut_made(answer)) }

// Where the apprentice thought that it would: on their sketch, or on the shape they were aiming at.
pub fn Exercise.expected(self, answer: Answer) -> Ends {
  match answer {
    :sketched(ends) => ends
    :lifted(_) => @target().ends
  }
}

// How many millimeters longer than the target's each strand of the answer is.
pub fn Exercise.offsets(self, answer: Answer) -> List<Int> {
  claim result.size == strand_count

  // The figures that are shown never contradict the verdict.
  claim @is_passed_by(answer) == result.all(offset => offset.abs() <= @task.tolerance)

  offered = if answer is :sketched(ends) { ends } else { @outcome(answer).ends }
  target = @target().ends
  List.filled_by(strand_count, strand => offered[strand] - target[strand])
}

// An answer is judged only by where the ends land, and never by the angle that was chosen.
pub fn Exercise.is_passed_by(self, answer: Answer) -> Bool {
  claim if answer is :lifted(lift) {
    result == lands_on(hair.after_cut(@head, Cut { ..@cut, lift }).ends, self)
  }

  claim if answer is :sketched(ends) { result == lands_on(ends, self) }

  are_close(@outcome(answer).ends, @expected(answer), @task.tolerance)
}

spec fn lands_on(ends: Ends, exercise: Exercise) -> Bool {
  target = hair.after_cut(exercise.head, exercise.cut).ends
  tolerance = if exercise.task == :sketch { 20 } else { 15 }
  every strand in 0..strand_count { -tolerance <= ends[strand] - target[strand] <= tolerance }
}

// No exercise is impossible: there's a lift on the control that leaves the target exactly.
pub proof fn can_be_passed(exercise: Exercise) {
  claim any lift: Lift {
    exercise.cut.hold.allows(lift)
      and exercise.outcome(:lifted(lift)).ends == exercise.target().ends
      and exercise.is_passed_by(:lifted(lift))
  }

  claim exercise.is_passed_by(:sketched(exercise.target().ends))

  prove exercise.is_passed_by(:lifted(exercise.cut.lift))
}

pub fn are_close(a: Ends, b: Ends, tolerance: Int) -> Bool { widest_gap(a, b) <= tolerance }

// How many millimeters off the worst strand is.
pub fn widest_gap(a: Ends, b: Ends) -> Int {
  claim every strand in 0..strand_count { (a[strand] - b[strand]).abs() <= result }
  claim any strand in 0..strand_count { (a[strand] - b[strand]).abs() == result }

  var widest = 0
  for strand in 0..strand_count { widest = max(widest, (a[strand] - b[strand]).abs()) }
  widest
}
