// A section of hair on a head. Cutting is the only thing that can change one.
import ./cut { Cut }
import ./head { Head, Strand, strand_count }
import ./path { Length, Path, Pull, gravity, max_length }
import ./plane { Line, point }
import ./traveling

// How far from its root each strand ends.
pub type Ends = [Length; strand_count]

pub fn ends_by(length_of: fn(Strand) -> Length) -> Ends {
  var ends: Ends = [0; strand_count]
  for strand in 0..strand_count { ends[strand] = length_of(strand) }
  ends
}

// Uncut hair hangs level, down to this far below the middle of the skull.
const uncut_hem = 270.0

pub type Hair { pub readonly head: Head, pub readonly ends: Ends }

pub fn uncut(head: Head) -> Hair {
  claim result.head == head

  Hair { head, ends: ends_by(strand => length_down_to(head, strand, uncut_hem)) }
}

// How long a dropped strand has to be to end at this height.
pub fn length_down_to(head: Head, strand: Strand, y: F64) -> Length {
  reach(head, strand, gravity, Line { through: point(0.0, y), facing: 0.0 })
}

// What a cut leaves of uncut hair.
pub fn after_cut(head: Head, cut: Cut) -> Hair { uncut(head).trimmed(cut) }

// Lifts the section and cuts it. A strand that doesn't reach the line is left as it was.
pub fn Hair.trimmed(self, cut: Cut) -> Hair {
  claim result.head == @head
  claim every strand in 0..strand_count {
    result.ends[strand] == min(@ends[strand], match cut.hold {
      :parallel => reach(@head, strand, cut.pull(), cut.line(@head))
      :traveling => traveling.length(@head, cut, strand)
    })
  }

  // A cut never lengthens a strand.
  claim every strand in 0..strand_count { result.ends[strand] <= @ends[strand] }

  // A traveling guide at 90° leaves every strand at the guide's length, unless it was shorter.
  claim if cut.hold == :traveling and cut.lift == 90 {
    every strand in 0..strand_count { result.ends[strand] == min(@ends[strand], cut.guide_cm * 10) }
  }

  lengths = match cut.hold {
    :parallel => {
      line = cut.line(@head)
      ends_by(strand => reach(@head, strand, cut.pull(), line))
    }
    :traveling => ends_by(strand => traveling.length(@head, cut, strand))
  }

  Hair { head: @head, ends: ends_by(strand => min(@ends[strand], lengths[strand])) }
}

// How a strand lies while it's lifted, falling or dropped.
pub fn Hair.path(self, strand: Strand, pull: Pull) -> Path {
  // Lifting or dropping never changes a strand's length.
  claim result.links.sum(link => link.length) == @ends[strand]

  path.lay(@head, strand, @ends[strand], pull)
}

// How far below the middle of the skull a strand ends, once it's dropped.
pub fn Hair.end_height(self, strand: Strand) -> F64 { @path(strand, gravity).tip().y }

// How long a strand has to be to touch the line.
fn reach(head: Head, strand: Strand, pull: Pull, line: Line) -> Length {
  path.lay(head, strand, max_length, pull).length_to(line) else max_length
}
