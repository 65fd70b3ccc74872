// Helpers for page tests, which open the page and act on it. Those in reading.tests read it back.
import json
import test_tabs { BrowserTab, css, open_blank_tab, open_tab }
import ./rules/exercise { Exercise }
import ./rules/plane { Point, point }

pub const ask_label = "Ask for this shape"
pub const back_label = "Back to Free cut"

// Opens the drill at an exercise of the test's choosing.
pub fn open_at(exercise: Exercise) -> BrowserTab { reopen_at(open_tab("/"), exercise) }

pub fn reopen_at(tab: BrowserTab, exercise: Exercise) -> BrowserTab {
  tab.store(:local, "course", json.fill(`{"step": {"single": ?}}`, exercise))
  tab.reload()
  tab
}

pub fn open_free_cut() -> BrowserTab {
  tab = open_tab("/")
  tab.click("Free cut")
  tab
}

pub fn open_touch_screen(width: Int, height: Int) -> BrowserTab {
  tab = open_blank_tab()
  tab.add_touch_screen()
  tab.resize(width, height)
  tab.visit("/")
  tab
}

pub fn open_phone() -> BrowserTab { open_touch_screen(390, 844) }

pub fn open_small_phone() -> BrowserTab { open_touch_screen(360, 740) }

// Taps or clicks a point of the window, whatever is there.
pub fn press_at(tab: BrowserTab, at: Point, by_finger: Bool) {
  page = tab.bounding_box(css("html"))
  draw(tab, [at - point(page.x, page.y)], by_finger, within: css("html"))
}

// Moves the mouse to a place that's measured in millimeters from the average head's guide root.
pub fn point_from_root(tab: BrowserTab, behind: F64, above: F64) {
  tab.point_at(css(".stage"), 91.9 + behind, -6.0 - above)
}

// One stroke. In the picture, its points are in millimeters.
pub fn draw(tab: BrowserTab, points: [Point], by_finger: Bool, within: Str = css(".stage")) {
  if by_finger {
    tab.finger_down(within, points[0].x, points[0].y)
    for at in points[1..] { tab.finger_move(within, at.x, at.y) }
    tab.finger_up()
  } else {
    tab.point_at(within, points[0].x, points[0].y)
    tab.pointer_down()
    for at in points[1..] { tab.point_at(within, at.x, at.y) }
    tab.pointer_up()
  }
}

// Sketches by the sliders. The guide's length is ignored, since it's given.
pub fn place_ends(tab: BrowserTab, ends: [Int]) {
  tab.click("Place the ends with sliders")
  names = ["Crown", "Below crown", "Above guide", "Guide", "Below guide", "Above nape", "Nape"]
  for strand, name in names {
    if strand != 3 { tab.type(name, "{ends[strand]}") }
  }
}

pub fn hand_in(tab: BrowserTab, ends: [Int]) {
  place_ends(tab, ends)
  tab.click("Cut and drop")
}

// This makes a cut in Free cut, or answers a question by choosing a lift.
pub fn cut_at(tab: BrowserTab, degrees: Int) {
  tab.type("Lift", "{degrees}")
  tab.click("Cut and drop")
}
