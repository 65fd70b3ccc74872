// What the page calls things.
import ../rules/cut { Hold, Tilt }
import ../rules/diagnosis { Factor }
import ../rules/exercise { Task }
import ../rules/head { Head, Strand }
import ../rules/record { Band }

pub table head_name(head: Head) -> Str {
  :flat    => "Flat"
  :average => "Average"
  :round   => "Round"
}

pub table hold_name(hold: Hold) -> Str {
  :parallel  => "Parallel"
  :traveling => "Traveling"
}

// How the hair is held, for those who can't see the picture.
pub fn holding(hold: Hold, lift: Int) -> Text {
  match hold {
    :parallel => "held parallel at {lift}°"
    :traveling => "held with a traveling guide at {lift}° from the scalp"
  }
}

pub table factor_name(factor: Factor) -> Str {
  :lift      => "the lift"
  :line      => "the line"
  :curvature => "the head"
  :hold      => "the hold"
}

pub fn line_name(tilt: Tilt) -> Text {
  if tilt == 0 { return "Square" }
  "{tilt.abs()}°, crown {if tilt > 0 { "longer" } else { "shorter" }}"
}

pub table strand_name(strand: Strand) -> Str {
  0 => "Crown"
  1 => "Below crown"
  2 => "Above guide"
  3 => "Guide"
  4 => "Below guide"
  5 => "Above nape"
  6 => "Nape"
}

pub table dots_name(task: Task) -> Str {
  :sketch      => "Your sketch"
  :choose_lift => "The shape to cut"
}

pub fn centimeters(millimeters: Size) -> Text { "{millimeters / 10}.{millimeters % 10} cm" }

pub fn offset_text(millimeters: Int) -> Text {
  if millimeters == 0 { return "exact" }
  "{centimeters(millimeters.abs())} {if millimeters > 0 { "long" } else { "short" }}"
}

pub table band_name(band: Band) -> Str {
  :down         => "One length"
  :low          => "Graduation"
  :level        => "Square layers"
  :high         => "Steep layers"
  :up           => "Long layers"
  :toward_nape  => "Graduated layers"
  :uniform      => "Uniform layers"
  :toward_crown => "Increasing layers"
}

pub fn angle_name(band: Band) -> Text { "{hold_name(band.hold)} {band.middle}°" }

pub table lesson(band: Band) -> Str {
  :down         => "With little or no lift, the hair stays about where it was cut."
  :low          => "A low lift stacks the ends close together, which builds weight."
  :level        => "Near level, the lengths differ, because the head curves away from the straight line."
  :high         => "Above level, the upper strands are cut shortest, which takes the weight out."
  :up           => "Overhead, the crown is cut shortest, and the nape doesn't reach the line at all."
  :toward_nape  => "Leaning toward the nape, each strand is cut longer than the one below it."
  :uniform      => "Near square to the scalp, each strand is cut to about its neighbor's length."
  :toward_crown => "Leaning toward the crown, the upper strands are cut shortest."
}
