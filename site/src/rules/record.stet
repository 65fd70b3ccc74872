// What the drill has learned about an apprentice: which holding angles they misjudge, and which
// way.
import json { Json }
import ./cut { Cut, Hold, Lift }
import ./diagnosis { Factor, Misreading, factor_of }
import ./exercise { Answer, Exercise }

// Each cut belongs to the nearest of the angles that a salon teaches for its hold.
pub table Band | hold: Hold | middle: Lift | lowest: Lift | highest: Lift {
  down         | :parallel  | 0            | 0            | 20
  low          | :parallel  | 45           | 25           | 65
  level        | :parallel  | 90           | 70           | 110
  high         | :parallel  | 135          | 115          | 155
  up           | :parallel  | 180          | 160          | 180
  toward_nape  | :traveling | 45           | 45           | 65
  uniform      | :traveling | 90           | 70           | 110
  toward_crown | :traveling | 135          | 115          | 135
}

pub fn bands_of(hold: Hold) -> List<Band> { Band.all.filter(band => band.hold == hold) }

pub fn band_of(cut: Cut) -> Band {
  claim every band: Band { (band == result) == is_within(band, cut) }
  claim every band: Band {
    band.hold != cut.hold or (cut.lift - result.middle).abs() <= (cut.lift - band.middle).abs()
  }

  Band.all.first_where(band => band.is_nearest_to(cut)) else panic("every cut is near some band")
}

// A hold's bands are this many degrees apart, so the nearest is within half of that.
const band_gap = 45

fn Band.is_nearest_to(self, cut: Cut) -> Bool {
  @hold == cut.hold and 2 * (cut.lift - @middle).abs() < band_gap
}

claim every cut: Cut {
  any band: Band { band.is_nearest_to(cut) }
}

spec fn is_within(band: Band, cut: Cut) -> Bool {
  cut.hold == band.hold and band.lowest <= cut.lift <= band.highest
}

pub type Verdict = passed | misread(Misreading) | unexplained
pub Verdict is Json

pub data Attempt { exercise: Exercise, answer: Answer, verdict: Verdict }
  where is_allowed_by(exercise.cut.hold, answer, verdict)

pub Attempt is Json

// Whether the cut that was made, and the one that was pictured, are ones that the hold allows.
fn is_allowed_by(hold: Hold, answer: Answer, verdict: Verdict) -> Bool {
  if answer is :lifted(chosen) and not hold.allows(chosen) { return false }
  match verdict {
    :misread(:other_lift(pictured)) => hold.allows(pictured)
    :misread(:other_line(_)) => hold.can_tilt
    else => true
  }
}

pub fn judge(exercise: Exercise, answer: Answer) -> Attempt {
  claim (result.verdict == :passed) == exercise.is_passed_by(answer)
  claim result.exercise == exercise and result.answer == answer
  claim if result.verdict != :passed {
    match diagnosis.diagnose(exercise, answer) {
      some(misreading) => result.verdict == :misread(misreading)
      none => result.verdict == :unexplained
    }
  }

  verdict: Verdict = if exercise.is_passed_by(answer) {
    :passed
  } else if diagnosis.diagnose(exercise, answer) is some(misreading) {
    :misread(misreading)
  } else {
    :unexplained
  }

  Attempt { exercise, answer, verdict }
}

pub fn Attempt.blamed_factor(self) -> Factor? {
  claim match @verdict {
    :passed | :unexplained => result is none
    :misread(:other_lift(_)) => result == :lift
    :misread(:other_line(_)) => result == :line
    :misread(:other_head(_)) | :misread(:no_drape) => result == :curvature
    :misread(:held_parallel) => result == :hold
  }

  if @verdict is :misread(misreading) { factor_of(misreading) } else { none }
}

// How many degrees higher the pictured lift was than the one that the hair was cut at.
fn Attempt.lean(self) -> Int? {
  :misread(:other_lift(pictured)) = @verdict else return none
  pictured - @exercise.cut_made(@answer).lift
}

// A miss on the line, the head or the hold says nothing about the angle.
fn Attempt.tests_lift(self) -> Bool { (@blamed_factor() else :lift) == :lift }

pub const max_attempts_kept = 100

// An angle is judged by its latest tries, so old mistakes wear off.
pub const tries_judged = 4

// `attempts` has the latest ones, oldest first, while the two counts go back to the start.
pub type Record {
  pub readonly attempts: List<Attempt> = [],
  pub readonly answered: Int = 0,
  pub readonly passed: Int = 0,
}
  claim 0 <= @passed <= @answered

pub Record is Json

pub fn Record.new() -> Record { Record {} }

pub fn Record.add(edit self, attempt: Attempt) {
  claim @answered == old @answered + 1
  claim @passed == old @passed + (if attempt.verdict == :passed { 1 } else { 0 })
  claim @attempts.last() == attempt

  // Only the oldest attempt is ever forgotten, and only to keep to a hundred.
  claim @attempts == (old @attempts)[(if old @attempts.size < 100 { 0 } else { 1 })..] + [attempt]

  if @attempts.size >= max_attempts_kept { _ = @attempts.remove(0) }
  @attempts.push(attempt)
  @answered += 1
  if attempt.verdict == :passed { @passed += 1 }
}

pub fn Record.misses_on(self, factor: Factor) -> Int {
  @attempts.count(attempt => attempt.blamed_factor() == factor)
}

// How an angle has gone lately. `lean` is the average over the misses that were put down to lift,
// and is negative if the apprentice pictures less layering than they get.
pub data Standing { tries: Size, misses: Size, lean: Int? }

// A pass, a miss on the lift and a miss that nothing explains are all tries at the exercise's
// angle.
spec fn is_try_at(band: Band, attempt: Attempt) -> Bool {
  is_within(band, attempt.exercise.cut)
    and attempt.verdict is :passed | :misread(:other_lift(_)) | :unexplained
}

spec fn last_four_tries(record: Record, band: Band) -> [Attempt] {
  tries = record.attempts.filter(attempt => is_try_at(band, attempt))
  tries[max(0, tries.size - 4)..]
}

// How far the lift that was pictured is above the one that the hair was cut at. It's written apart
// from Attempt.lean, which it checks.
spec fn lean(attempt: Attempt) -> Int? {
  match (attempt.verdict, attempt.answer) {
    (:misread(:other_lift(pictured)), :sketched(_)) => pictured - attempt.exercise.cut.lift
    (:misread(:other_lift(pictured)), :lifted(chosen)) => pictured - chosen
    else => none
  }
}

pub fn Record.standing(self, band: Band) -> Standing {
  claim result.tries == last_four_tries(self, band).size
  claim result.misses == last_four_tries(self, band).count(attempt => attempt.verdict != :passed)
  spec leans = last_four_tries(self, band).filter_map(attempt => lean(attempt))
  claim if leans.is_empty() { result.lean is none } else { result.lean == leans.sum() / leans.size }

  all = @attempts.filter(it => band.is_nearest_to(it.exercise.cut) and it.tests_lift())
  latest = all[max(0, all.size - tries_judged)..]
  each_lean = latest.filter_map(attempt => attempt.lean())
  Standing {
    tries: latest.size,
    misses: latest.count(attempt => attempt.verdict != :passed),
    lean: if each_lean.is_empty() { none } else { each_lean.sum() / each_lean.size },
  }
}

pub type Grade = untried | misjudged | settling | steady

pub fn Standing.grade(self) -> Grade {
  claim (result == :untried) == (@tries == 0)
  claim (result == :misjudged) == (@tries > 0 and @misses >= @tries - @misses)
  claim (result == :steady) == (@tries >= 2 and @misses == 0)

  if @tries == 0 { return :untried }
  if 2 * @misses >= @tries { return :misjudged }
  if @misses == 0 and @tries >= 2 { :steady } else { :settling }
}

// Nobody is told to work on an angle that they never got wrong, whatever else they missed.
pub proof fn is_not_blamed_unfairly(record: Record, band: Band) {
  claim if record.standing(band).grade() == :misjudged {
    any attempt in record.attempts {
      is_within(band, attempt.exercise.cut)
        and attempt.verdict is :misread(:other_lift(_)) | :unexplained
    }
  }
}

// A try counts only toward an angle of its own hold.
pub proof fn keeps_holds_apart(record: Record, band: Band) {
  claim record.standing(band).tries
    <= record.attempts.count(attempt => attempt.exercise.cut.hold == band.hold)
}

// Nobody is told that an angle is steady or untried just after they got it wrong.
pub proof fn is_not_praised_after_a_miss(record: Record) {
  claim if record.attempts.last() is some(latest)
      and latest.verdict is :misread(:other_lift(_)) | :unexplained {
    record.standing(band_of(latest.exercise.cut)).grade() is :misjudged | :settling
  }
}
