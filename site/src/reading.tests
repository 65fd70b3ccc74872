// Helpers for page tests, which read back what the page shows. Those in driving.tests act on it.
import test_tabs { BrowserTab, css }
import ./rules/plane { Point, heading_of, point }

// The heading over an answer that passed.
pub const passed = "That's where it falls"

pub fn points_of(tab: BrowserTab, selector: Str) -> List<Point> {
  parse_points(tab.attribute(css(selector), "points") else panic("that has no points"))
}

pub fn parse_points(text: Str) -> List<Point> {
  text.split(' ').list().map(pair => {
    (x, y) = pair.cut(',')
    point(x.to_float() else panic("no x"), y?.to_float() else panic("no y"))
  })
}

// The length of each lock as it's drawn, to the nearest millimeter, from the crown to the nape.
pub fn drawn_lengths(tab: BrowserTab) -> List<Int> {
  List.filled_by(7, strand => length_of(tab, ".stage .lock.strand-{strand} .body"))
}

// The same of the sketch's threads.
pub fn sketched_lengths(tab: BrowserTab) -> List<Int> {
  List.filled_by(7, strand => length_of(tab, ".sketch :nth-child({strand + 1} of .thread)"))
}

fn length_of(tab: BrowserTab, selector: Str) -> Int {
  points = points_of(tab, selector)
  var total = 0.0
  for i in 1..points.size { total += (points[i] - points[i - 1]).length() }
  total.round().to_int_clamped()
}

pub fn drawn_tip(tab: BrowserTab, strand: Int) -> Point {
  points_of(tab, ".stage .lock.strand-{strand} .body").last() else panic("the lock is empty")
}

// The heading from each lock's root to its tip, to the nearest degree.
pub fn drawn_headings(tab: BrowserTab) -> List<Int> {
  List.filled_by(7, strand => {
    root = points_of(tab, ".stage .lock.strand-{strand} .body")[0]
    heading_of(drawn_tip(tab, strand) - root).round().to_int_clamped()
  })
}

// Where a drawing has been moved to.
pub fn placed_at(tab: BrowserTab, selector: Str) -> Point {
  transform = tab.attribute(css(selector), "transform") else panic("that isn't placed")
  parse_points(transform.cut(')').0.replace("translate(", ""))[0]
}

// Where in the window an element's middle is.
pub fn middle_of(tab: BrowserTab, target: Str) -> Point {
  box = tab.bounding_box(target)
  point(box.x + box.width / 2.0, box.y + box.height / 2.0)
}

// The boxes that give a cut's lift, hold, line, head and guide, or Progress's counts of slips.
pub fn facts(tab: BrowserTab) -> List<Text> { tab.texts(css(".facts dd")) }

pub fn heading(tab: BrowserTab) -> Text { tab.texts(css("h2")).join(" | ") }

// A slider's lowest value, highest value and step.
pub fn range_of(tab: BrowserTab, label: Str) -> List<Text> {
  ["min", "max", "step"].map(name => tab.attribute(label, name) else panic("no {name}"))
}
