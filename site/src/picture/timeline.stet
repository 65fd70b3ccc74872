// When each part of a cut happens, in seconds from its start. The scissors visit each strand,
// the offcuts fall, and then the section is let go.
import ../rules/cut { Lift }
import ../rules/head { strand_count }
import ../rules/path { Pull }

const snip_seconds = 0.7
const release_at = 0.9
const swing_seconds = 0.8

// The ends follow the roots this much later, over this much hair.
const lag_seconds = 0.14
const lag_millimeters = 250.0

pub const total_seconds = release_at + swing_seconds + lag_seconds

pub fn is_held(seconds: F64) -> Bool { seconds < release_at }

// How much of the line has been cut, from 0 to 1.
pub fn snipped(seconds: F64) -> F64 { min(seconds / snip_seconds, 1.0) }

// How long an offcut has been falling. `turn` is how many strands are cut before it.
pub fn falling_for(turn: Int, seconds: F64) -> F64 {
  max(0.0, seconds - snip_seconds * F64(turn + 1) / F64(strand_count + 1))
}

pub fn pull(lift: Lift, seconds: F64) -> Pull {
  (roots, ends) = (still_lifted(seconds), still_lifted(seconds - lag_seconds))
  Pull { lift: F64(lift) * roots, trail: F64(lift) * (ends - roots) / lag_millimeters }
}

// The share of the lift that's left, which eases from 1 down to 0.
fn still_lifted(seconds: F64) -> F64 {
  swung = ((seconds - release_at) / swing_seconds).clamp(0.0, 1.0)
  1.0 - swung * swung * (3.0 - 2.0 * swung)
}
