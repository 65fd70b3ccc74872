// What the page calls things.
import ../rules/cut { Tilt }
import ../rules/head { Head, Strand }

pub table head_name(head: Head) -> Str {
  :flat    => "Flat"
  :average => "Average"
  :round   => "Round"
}

pub fn line_name(tilt: Tilt) -> Text {
  if tilt == 0 { return "Square" }
  "{tilt.abs()}°, crown {if tilt > 0 { "longer" } else { "shorter" }}"
}

pub table strand_name(strand: Strand) -> Str {
  0 => "Crown"
  1 => "Below crown"
  2 => "Above guide"
  3 => "Guide"
  4 => "Below guide"
  5 => "Above nape"
  6 => "Nape"
}

pub fn centimeters(millimeters: Size) -> Text { "{millimeters / 10}.{millimeters % 10} cm" }
