// When each part of a cut happens, in seconds from its start. The scissors visit each strand,
// the offcuts fall, and then the section is let go.
import ../rules/cut { Cut, Hold }
import ../rules/head { strand_count }
import ../rules/path { Pull }

// A traveling guide takes longer, so that each strand can be seen to have its turn.
table snip_seconds(hold: Hold) -> F64 {
  :parallel  => 0.7
  :traveling => 1.75
}

const pause_seconds = 0.2
const swing_seconds = 0.8

// The ends follow the roots this much later, over this much hair.
const lag_seconds = 0.14
const lag_millimeters = 250.0

fn release_at(hold: Hold) -> F64 { snip_seconds(hold) + pause_seconds }

pub fn total_seconds(hold: Hold) -> F64 { release_at(hold) + swing_seconds + lag_seconds }

pub fn is_held(hold: Hold, seconds: F64) -> Bool { seconds < release_at(hold) }

// How much of the cut has been made, from 0 to 1.
pub fn snipped(hold: Hold, seconds: F64) -> F64 { min(seconds / snip_seconds(hold), 1.0) }

// How long an offcut has been falling. `turn` is how many strands are cut before it.
pub fn falling_for(hold: Hold, turn: Int, seconds: F64) -> F64 {
  cut_at = match hold {
    :parallel => F64(turn + 1) / F64(strand_count + 1)
    :traveling => (F64(turn) + 0.5) / F64(strand_count)
  }

  max(0.0, seconds - snip_seconds(hold) * cut_at)
}

pub fn pull(cut: Cut, seconds: F64) -> Pull {
  (held, swinging) = (cut.pull(), seconds - release_at(cut.hold))
  (roots, ends) = (still_lifted(swinging), still_lifted(swinging - lag_seconds))
  Pull {
    lift: held.lift * roots,
    trail: held.lift * (ends - roots) / lag_millimeters,
    fan: held.fan * roots,
  }
}

// The share of the lift that's left this long after the release, which eases from 1 down to 0.
fn still_lifted(seconds: F64) -> F64 {
  swung = (seconds / swing_seconds).clamp(0.0, 1.0)
  1.0 - swung * swung * (3.0 - 2.0 * swung)
}
