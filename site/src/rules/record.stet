// What the drill has learned about an apprentice: which holding angles they misjudge, and which
// way.
import json { Json }
import ./cut { Lift }
import ./diagnosis { Factor, Misreading, factor_of }
import ./exercise { Answer, Exercise }

// Each lift belongs to the nearest of the five angles that a salon teaches.
pub table Band | middle: Lift | lowest: Lift | highest: Lift {
  down         | 0            | 0            | 20
  low          | 45           | 25           | 65
  level        | 90           | 70           | 110
  high         | 135          | 115          | 155
  up           | 180          | 160          | 180
}

pub fn band_of(lift: Lift) -> Band {
  claim result.lowest <= lift <= result.highest

  Band.all[(lift + 22) / 45]
}

pub type Verdict = passed | misread(Misreading) | unexplained
pub Verdict is Json

pub data Attempt { exercise: Exercise, answer: Answer, verdict: Verdict }
pub Attempt is Json

pub fn judge(exercise: Exercise, answer: Answer) -> Attempt {
  claim (result.verdict == :passed) == exercise.is_passed_by(answer)
  claim result.exercise == exercise and result.answer == answer

  verdict: Verdict = if exercise.is_passed_by(answer) {
    :passed
  } else if diagnosis.diagnose(exercise, answer) is some(misreading) {
    :misread(misreading)
  } else {
    :unexplained
  }

  Attempt { exercise, answer, verdict }
}

pub fn Attempt.blamed_factor(self) -> Factor? {
  if @verdict is :misread(misreading) { factor_of(misreading) } else { none }
}

// How many degrees higher the pictured lift was than the one that the hair was cut at.
fn Attempt.drift(self) -> Int? {
  :misread(:other_lift(pictured)) = @verdict else return none
  pictured - @exercise.cut_made(@answer).lift
}

// A miss on the line or the head says nothing about the angle.
fn Attempt.tests_lift(self) -> Bool { (@blamed_factor() else :lift) == :lift }

pub const max_attempts_kept = 100

// An angle is judged by its latest tries, so old mistakes wear off.
pub const tries_judged = 4

// `attempts` has the latest ones, oldest first, while the two counts go back to the start.
pub type Record {
  pub readonly attempts: List<Attempt> = [],
  pub readonly answered: Int = 0,
  pub readonly passed: Int = 0,
}
  claim 0 <= @passed <= @answered

pub Record is Json

pub fn Record.new() -> Record { Record {} }

pub fn Record.add(edit self, attempt: Attempt) {
  claim @answered == old @answered + 1
  claim @passed == old @passed + (if attempt.verdict == :passed { 1 } else { 0 })
  claim @attempts.last() == attempt

  if @attempts.size >= max_attempts_kept { _ = @attempts.remove(0) }
  @attempts.push(attempt)
  @answered += 1
  if attempt.verdict == :passed { @passed += 1 }
}

pub fn Record.misses_on(self, factor: Factor) -> Int {
  @attempts.count(attempt => attempt.blamed_factor() == factor)
}

// How an angle has gone lately. `drift` is the average over the misses that were put down to lift,
// and is negative if the apprentice pictures less layering than they get.
pub data Standing { tries: Size, misses: Size, drift: Int? }

pub fn Record.standing(self, band: Band) -> Standing {
  all = @attempts.filter(it => band_of(it.exercise.cut.lift) == band and it.tests_lift())
  latest = all[max(0, all.size - tries_judged)..]
  drifts = latest.filter_map(attempt => attempt.drift())
  Standing {
    tries: latest.size,
    misses: latest.count(attempt => attempt.verdict != :passed),
    drift: if drifts.is_empty() { none } else { drifts.sum() / drifts.size },
  }
}

pub type Grade = untried | misjudged | settling | steady

pub fn Standing.grade(self) -> Grade {
  if @tries == 0 { return :untried }
  if 2 * @misses >= @tries { return :misjudged }
  if @misses == 0 and @tries >= 2 { :steady } else { :settling }
}
