// An apprentice's way through the drill: the exercise in front of them, and what comes after it.
import json { Json }
import random
import ./exercise { Answer, Exercise }
import ./pair { Pair }
import ./picker
import ./record { Attempt, Record }

pub type Step = single(Exercise) | first_of(Pair) | second_of(Pair)
pub Step is Json

pub fn Step.exercise(self) -> Exercise {
  match self {
    :single(exercise) => exercise
    :first_of(pair) => pair.first
    :second_of(pair) => pair.second
  }
}

// `attempt` is the answer to this step, once there is one. `owed` has the pairs that mistakes have
// earned, with the latest last.
pub type Course {
  pub readonly number: Int = 1,
  pub readonly step: Step = :single(picker.opener),
  pub readonly attempt: Attempt? = none,
  pub readonly owed: List<Pair> = [],
  pub readonly record: Record = Record(),
}

pub Course is Json

pub fn Course.new() -> Course { Course {} }

pub fn Course.submit(edit self, answer: Answer) {
  // An exercise is counted once, however often it's answered.
  claim if old @attempt is not none { identical(self, old self) }
  claim if old @attempt is none {
    @attempt == record.judge(@step.exercise(), answer)
      and @record.answered == old @record.answered + 1
  }

  claim @step == old @step

  // A mistake that's put down to a factor earns a pair on that factor.
  claim if old @attempt is none and @attempt?.blamed_factor() is some(factor) {
    @owed.last() == pair.after_miss(@step.exercise(), factor)
  }

  if @attempt is not none { return }

  attempt = record.judge(@step.exercise(), answer)
  @record.add(attempt)
  @attempt = attempt
  if attempt.blamed_factor() is some(factor) {
    @owed.retain(earlier => earlier.factor != factor)
    @owed.push(pair.after_miss(attempt.exercise, factor))
  }
}

// Moves on from an answered exercise. A fresh one always follows a pair, so that someone who keeps
// missing isn't held on one cut.
pub fn Course.advance(edit self, seed: Int) {
  claim if old @attempt is none { identical(self, old self) }
  claim @attempt is none and @record == old @record
  claim if old @attempt is not none {
    match old @step {
      :single(_) => if (old @owed).last() is some(pair) { @step == :first_of(pair) }
      :first_of(pair) => @step == :second_of(pair) and @owed == old @owed
      :second_of(_) => @step is :single(_) and @owed == old @owed
    }
  }

  if @attempt is none { return }

  if @step is :first_of(pair) {
    @step = :second_of(pair)
  } else if @step is :single(_) and @owed.pop() is some(pair) {
    @step = :first_of(pair)
  } else {
    var rng = random.new(seed)
    @step = :single(picker.pick(@record, edit rng))
  }

  @attempt = none
  @number += 1
}

// The pair that `advance` would begin.
pub fn Course.next_pair(self) -> Pair? {
  if @step is :single(_) { @owed.last() } else { none }
}
