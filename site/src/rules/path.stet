// How a strand lies. It's a chain of stiff links, and lifting or dropping it only turns them.
import ./head { Head, Strand }
import ./plane { Line, Point, direction }

// No strand on a practice head grows this long.
pub const max_length = 450

// A length of hair, in whole millimeters.
pub type Length = Int where 0 <= it <= max_length

const link_length = 5

// A strand rests on the ones beneath it, so it stands off from the skull by this many degrees.
// That's more than real hair does, and keeps the strands far enough apart to draw on.
const stand_off = 19.0

pub data Link { from: Point, heading: F64, length: Length }

pub fn Link.to(self) -> Point { @from + direction(@heading) * F64(@length) }

// Which way the hair is pulled. `lift` is in degrees at the root, and while the hair swings, each
// millimeter further along is `trail` degrees higher. With a `fan` of 0 every strand is pulled the
// same way, and with 1, each one's lift is measured from the scalp at its own root.
pub data Pull { lift: F64, trail: F64 = 0.0, fan: F64 = 0.0 }

pub const gravity = Pull { lift: 0.0 }

pub type Path { pub readonly root: Point, pub readonly links: List<Link> }

// Lays a strand out from its root. Each link points the way it's pulled, unless the skull is in the
// way, and then it follows the skull.
pub fn lay(head: Head, strand: Strand, length: Length, pull: Pull) -> Path {
  claim result.links.sum(link => link.length) == length

  at_root = pull.lift + pull.fan * head.baseline(strand)
  var links = List<Link>(), at = head.root(strand), laid = 0
  while laid < length {
    heading = around_skull(head, at, at_root + pull.trail * F64(laid))
    link = Link { from: at, heading, length: min(link_length, length - laid) }
    links.push(link)
    at = link.to()
    laid += link.length
  }

  Path { root: head.root(strand), links }
}

fn around_skull(head: Head, at: Point, wanted: F64) -> F64 {
  slope = head.slope_near(at)
  min(max(wanted, slope + stand_off), slope + 180.0 - stand_off)
}

pub fn Path.tip(self) -> Point { @links.last()?.to() else @root }

pub fn Path.points(self) -> List<Point> { [@root] + @links.map(link => link.to()) }

// How much hair lies between the root and the line. It's none if the strand stops short of it.
pub fn Path.length_to(self, line: Line) -> Length? {
  var walked = 0.0
  for link in @links {
    (near, far) = (line.overshoot(link.from), line.overshoot(link.to()))
    if near >= 0.0 { return nearest_length(walked) }
    if far >= 0.0 {
      return nearest_length(walked + F64(link.length) * near / (near - far))
    }

    walked += F64(link.length)
  }

  none
}

pub fn nearest_length(millimeters: F64) -> Length {
  millimeters.round().to_int_clamped(0, max_length)
}
