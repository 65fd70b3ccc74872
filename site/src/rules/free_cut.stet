// The hair in Free cut, and the question that its shape makes.
import ./cut { Cut }
import ./exercise { Exercise }
import ./hair { Hair, after_cut, uncut }
import ./head { Head }

// The last cut is kept with the hair, so that Undo takes back both. It's none for uncut hair.
pub type FreeCut { pub readonly hair: Hair, pub readonly last_cut: Cut? }

pub fn FreeCut.new(head: Head) -> FreeCut {
  claim result.hair == uncut(head) and result.last_cut is none

  FreeCut { hair: uncut(head), last_cut: none }
}

pub fn FreeCut.trimmed(self, cut: Cut) -> FreeCut {
  claim result.hair == @hair.trimmed(cut) and result.last_cut == cut

  FreeCut { hair: @hair.trimmed(cut), last_cut: cut }
}

// A target has to come from one cut, so there's no question while an earlier one still shows.
pub fn FreeCut.question(self) -> Exercise? {
  claim if @last_cut is some(cut) and after_cut(@hair.head, cut).ends == @hair.ends {
    result == Exercise { task: :choose_lift, head: @hair.head, cut }
  } else {
    result is none
  }

  // Nobody is asked for a shape other than the one that was cut.
  claim if result is some(asked) { asked.target().ends == @hair.ends }

  asked = Exercise { task: :choose_lift, head: @hair.head, cut: try @last_cut }
  if asked.target() == @hair { asked } else { none }
}

// Any first cut can be asked for, with either hold, any line and any head.
pub proof fn can_ask_for_a_first_cut(head: Head, cut: Cut) {
  claim FreeCut(head).trimmed(cut).question() == Exercise { task: :choose_lift, head, cut }
}
