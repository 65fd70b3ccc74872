// An apprentice's way through the drill: the exercise in front of them, and what comes after it.
import json { Json }
import random
import ./exercise { Answer, Exercise }
import ./pair { Pair }
import ./picker
import ./record { Attempt, Record }

pub type Step = single(Exercise) | first_of(Pair) | second_of(Pair)
pub Step is Json

pub fn Step.exercise(self) -> Exercise {
  match self {
    :single(exercise) => exercise
    :first_of(pair) => pair.first
    :second_of(pair) => pair.second
  }
}

// `attempt` is the answer to this step, once there is one. `owed` has the pairs that mistakes have
// earned, in the order that they'll be shown.
pub type Course {
  pub readonly number: Int = 1,
  pub readonly step: Step = :single(picker.opener),
  pub readonly attempt: Attempt? = none,
  pub readonly owed: List<Pair> = [],
  pub readonly record: Record = Record(),
}
  // The result that's shown is this exercise's.
  claim if @attempt is some(attempt) { attempt.exercise == @step.exercise() }
  // At most one pair waits on each factor.
  // allow(slow-guard): there are only four factors
  claim every later in 0..@owed.size {
    every earlier in 0..later { @owed[earlier].factor != @owed[later].factor }
  }

pub Course is Json

pub fn Course.new() -> Course { Course {} }

// Which exercise a course is at, and its result. Starting over can repeat both a number and a step.
pub data Place { number: Int, step: Step, attempt: Attempt? }

pub fn Course.place(self) -> Place {
  claim result.number == @number and result.step == @step and result.attempt == @attempt

  Place { number: @number, step: @step, attempt: @attempt }
}

// Another tab may have moved on since this one was drawn. So the page answers and moves on only by
// these two, which are told the place that was on its screen.
pub fn Course.submit_at(edit self, shown: Place, answer: Answer) {
  spec is_current = shown == (old self).place()
  claim if is_current and old @attempt is none {
    @attempt == record.judge(shown.step.exercise(), answer)
      and @record.answered == old @record.answered + 1
  } else {
    identical(self, old self)
  }

  if @place() == shown { @submit(answer) }
}

pub fn Course.advance_from(edit self, shown: Place, seed: Int) {
  spec is_current = shown == (old self).place()
  claim if is_current and old @attempt is not none {
    @number == shown.number + 1 and @attempt is none
  } else {
    identical(self, old self)
  }

  if @place() == shown { @advance(seed) }
}

// Nobody is moved past a result that wasn't on their screen, whatever other tabs have done since.
pub proof fn skips_no_result(drawn: Course, latest: Course, seed: Int) {
  claim if latest.attempt != drawn.attempt { identical(moved_on(latest, drawn, seed), latest) }
}

spec fn moved_on(latest: Course, drawn: Course, seed: Int) -> Course {
  var course = latest
  course.advance_from(drawn.place(), seed)
  course
}

fn Course.submit(edit self, answer: Answer) {
  // An exercise is counted once, however often it's answered.
  claim if old @attempt is not none { identical(self, old self) }
  claim if old @attempt is none {
    @attempt == record.judge(@step.exercise(), answer)
      and @record.answered == old @record.answered + 1
      and @record.passed == old @record.passed + (if @attempt?.verdict == :passed { 1 } else { 0 })
      and @record.attempts.last() == @attempt
  }

  claim @step == old @step and @number == old @number

  // A mistake that's put down to a factor earns a pair on that factor, and nothing else earns one.
  claim if old @attempt is none and @attempt?.blamed_factor() is some(factor) {
    earned = pair.after_miss(@step.exercise(), factor)
    if (old @owed).any(waiting => waiting.factor == factor) {
      @owed == (old @owed).map(waiting => if waiting.factor == factor { earned } else { waiting })
    } else {
      @owed == old @owed + [earned]
    }
  } else {
    @owed == old @owed
  }

  // No answer costs the apprentice the practice that an earlier mistake earned.
  claim every at, waiting in old @owed {
    @owed[at] == waiting
      or (@owed[at].factor == waiting.factor and @attempt?.blamed_factor() == waiting.factor)
  }

  // Nor does it push that practice back: the factor whose turn was next still has it.
  claim if (old self).next_pair() is some(next) { @next_pair()?.factor == next.factor }

  if @attempt is not none { return }

  attempt = record.judge(@step.exercise(), answer)
  @record.add(attempt)
  @attempt = attempt
  if attempt.blamed_factor() is some(factor) {
    earned = pair.after_miss(attempt.exercise, factor)
    match @owed.find_where(waiting => waiting.factor == factor) {
      some(at) => @owed[at] = earned
      none => @owed.push(earned)
    }
  }
}

// Moves on from an answered exercise. A fresh one always follows a pair, so that someone who keeps
// missing isn't held on one cut.
fn Course.advance(edit self, seed: Int) {
  claim if old @attempt is none { identical(self, old self) }
  claim @attempt is none and @record == old @record
  claim if old @attempt is not none { @number == old @number + 1 }
  claim if old @attempt is not none {
    match old @step {
      :single(_) => if (old @owed).first() is some(pair) {
        @step == :first_of(pair) and [pair] + @owed == old @owed
      } else {
        @step is :single(_) and @owed.is_empty()
      }
      :first_of(pair) => @step == :second_of(pair) and @owed == old @owed
      :second_of(_) => @step is :single(_) and @owed == old @owed
    }
  }

  // The exercise that's set after a first half differs from it, and only in the pair's factor.
  claim if old @attempt is some(answered) and old @step is :first_of(halves) {
    @step.exercise() != answered.exercise
      and pair.agree_apart_from(halves.factor, answered.exercise, @step.exercise())
  }

  // Only a pair brings a tilted line or another head early.
  claim if old @attempt is not none and @step is :single(fresh) {
    (@record.passed >= 3 or fresh.cut.tilt == 0) and (@record.passed >= 6 or fresh.head == :average)
  }

  claim if old @attempt is not none and @step is :single(fresh) {
    @record.passed >= 9 or fresh.cut.hold == :parallel
  }

  // A pair stops waiting only by being shown.
  claim every waiting in old @owed { @owed.has(waiting) or @step == :first_of(waiting) }

  // The button that moves on names the pair that comes.
  claim if old @attempt is not none {
    (old self).next_pair() == (if @step is :first_of(pair) { some(pair) } else { none })
  }

  if @attempt is none { return }

  if @step is :first_of(pair) {
    @step = :second_of(pair)
  } else if @step is :single(_) and not @owed.is_empty() {
    @step = :first_of(@owed.remove(0))
  } else {
    var rng = random.new(seed)
    @step = :single(picker.pick(@record, edit rng))
  }

  @attempt = none
  @number += 1
}

// The pair that `advance` would begin.
pub fn Course.next_pair(self) -> Pair? {
  if @step is :single(_) { @owed.first() } else { none }
}
