// Helpers for page tests, which set up an exercise and read drawings back.
import json
import test_tabs { BrowserTab, css, open_blank_tab, open_tab }
import ./rules/cut { Cut, Lift }
import ./rules/exercise { Exercise, Task }
import ./rules/plane { Point, heading_of, point }

pub fn points_of(tab: BrowserTab, selector: Str) -> List<Point> {
  parse_points(tab.attribute(css(selector), "points") else panic("that has no points"))
}

pub fn parse_points(text: Str) -> List<Point> {
  text.split(' ').list().map(pair => {
    (x, y) = pair.cut(',')
    point(x.to_float() else panic("no x"), y?.to_float() else panic("no y"))
  })
}

// The length of each lock as it's drawn, to the nearest millimeter, from the crown to the nape.
pub fn drawn_lengths(tab: BrowserTab) -> List<Int> {
  List.filled_by(7, strand => length_of(tab, ".stage .lock.strand-{strand} .body"))
}

// The same of the sketch's threads.
pub fn sketched_lengths(tab: BrowserTab) -> List<Int> {
  List.filled_by(7, strand => length_of(tab, ".sketch :nth-child({strand + 1} of .thread)"))
}

fn length_of(tab: BrowserTab, selector: Str) -> Int {
  points = points_of(tab, selector)
  var total = 0.0
  for i in 1..points.size { total += (points[i] - points[i - 1]).length() }
  total.round().to_int_clamped()
}

pub fn drawn_tip(tab: BrowserTab, strand: Int) -> Point {
  points_of(tab, ".stage .lock.strand-{strand} .body").last() else panic("the lock is empty")
}

// The heading from each lock's root to its tip, to the nearest degree.
pub fn drawn_headings(tab: BrowserTab) -> List<Int> {
  List.filled_by(7, strand => {
    root = points_of(tab, ".stage .lock.strand-{strand} .body")[0]
    heading_of(drawn_tip(tab, strand) - root).round().to_int_clamped()
  })
}

// Where a drawing has been moved to.
pub fn placed_at(tab: BrowserTab, selector: Str) -> Point {
  transform = tab.attribute(css(selector), "transform") else panic("that isn't placed")
  parse_points(transform.cut(')').0.replace("translate(", ""))[0]
}

// Opens the drill at an exercise of the test's choosing.
pub fn open_at(exercise: Exercise) -> BrowserTab { reopen_at(open_tab("/"), exercise) }

pub fn reopen_at(tab: BrowserTab, exercise: Exercise) -> BrowserTab {
  tab.store(:local, "course", json.fill(`{"step": {"single": ?}}`, exercise))
  tab.reload()
  tab
}

pub fn open_touch_screen(width: Int, height: Int) -> BrowserTab {
  tab = open_blank_tab()
  tab.add_touch_screen()
  tab.resize(width, height)
  tab.visit("/")
  tab
}

// Taps or clicks a point of the window, whatever is there.
pub fn press_at(tab: BrowserTab, at: Point, by_finger: Bool) {
  page = tab.bounding_box(css("html"))
  draw(tab, [at - point(page.x, page.y)], by_finger, within: css("html"))
}

// Where in the window an element's middle is.
pub fn middle_of(tab: BrowserTab, target: Str) -> Point {
  box = tab.bounding_box(target)
  point(box.x + box.width / 2.0, box.y + box.height / 2.0)
}

// One stroke. In the picture, its points are in millimeters.
pub fn draw(tab: BrowserTab, points: [Point], by_finger: Bool, within: Str = css(".stage")) {
  if by_finger {
    tab.finger_down(within, points[0].x, points[0].y)
    for at in points[1..] { tab.finger_move(within, at.x, at.y) }
    tab.finger_up()
  } else {
    tab.point_at(within, points[0].x, points[0].y)
    tab.pointer_down()
    for at in points[1..] { tab.point_at(within, at.x, at.y) }
    tab.pointer_up()
  }
}

// Sketches by the sliders. The guide's length is ignored, since it's given.
pub fn place_ends(tab: BrowserTab, ends: [Int]) {
  tab.click("Place the ends with sliders")
  names = ["Crown", "Below crown", "Above guide", "Guide", "Below guide", "Above nape", "Nape"]
  for strand, name in names {
    if strand != 3 { tab.type(name, "{ends[strand]}") }
  }
}

// A cut with a traveling guide of 15 cm, on the average head.
pub fn traveling_at(task: Task, lift: Lift) -> Exercise {
  Exercise { task, head: :average, cut: Cut { lift, hold: :traveling } }
}

pub fn heading(tab: BrowserTab) -> Text { tab.texts(css("h2")).join(" | ") }

// A slider's lowest value, highest value and step.
pub fn range_of(tab: BrowserTab, label: Str) -> List<Text> {
  ["min", "max", "step"].map(name => tab.attribute(label, name) else panic("no {name}"))
}

// Moves the mouse to a place that's measured in millimeters from the average head's guide root.
pub fn point_from_root(tab: BrowserTab, behind: F64, above: F64) {
  tab.point_at(css(".stage"), 91.9 + behind, -6.0 - above)
}
