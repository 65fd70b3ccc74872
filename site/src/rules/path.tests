import ./head { half_height, strand_count }
import ./plane { point }

type Degrees = Int where 0 <= it <= 180
type Trail = Int where 0 <= it <= 50

fn measured(path: Path) -> F64 {
  points = path.points()
  var total = 0.0
  for i in 1..points.size { total += (points[i] - points[i - 1]).length() }
  total
}

fn is_in_skull(head: Head, at: Point) -> Bool {
  share =
    (at.x / head.depth).abs().pow(head.squareness) + (at.y / half_height).abs().pow(head.squareness)
  share < 0.9999
}

test "a strand's points measure its length, and keep out of the skull, however it's pulled" (
  head: Head,
  strand: Strand,
  length: Length,
  lift: Degrees,
  trail: Trail,
) {
  path = lay(head, strand, length, Pull { lift: F64(lift), trail: F64(trail) / 100.0 })
  expect measured(path).is_near(F64(length), 0.001)
  expect not path.points().any(at => is_in_skull(head, at))
}

test "a strand that's held level runs straight back from its root" {
  head = each(Head.flat, Head.average, Head.round)
  tip = lay(head, 2, 123, Pull { lift: 90.0 }).tip()
  expect (tip - head.root(2) - point(123.0, 0.0)).length() < 0.001
}

test "the nape strand hangs straight down, but the crown strand goes around the skull first" {
  nape = lay(:average, 6, 100, gravity)
  expect (nape.tip() - nape.root - point(0.0, 100.0)).length() < 0.001

  crown = lay(:average, 0, 300, gravity)
  expect crown.tip().x > Head.average.depth
  expect crown.tip().y < crown.root.y + 280.0
}

test "dropped strands hang in order, with the crown's outermost and room between them" {
  head = each(Head.flat, Head.average, Head.round)
  for strand in 1..strand_count {
    outer = lay(head, strand - 1, 400, gravity).tip()
    expect outer.x - lay(head, strand, 400, gravity).tip().x > 8.0
  }
}

test "a strand is measured to a line that it reaches, and to no other" {
  nape = lay(:average, 6, 100, gravity)  // Its root is 73 mm below the middle of the skull.
  expect nape.length_to(Line { through: point(0.0, 115.0), facing: 0.0 }) == 42
  expect nape.length_to(Line { through: point(0.0, 50.0), facing: 0.0 }) == 0
  expect nape.length_to(Line { through: point(0.0, 180.0), facing: 0.0 }) is none
}
