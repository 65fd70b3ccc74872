// A slow double click is tested by test/slow_double_click.py.
import test_tabs { BrowserTab, css, open_tab, wait }
import ../driving {
  ask_label, back_label, cut_at, open_free_cut, open_touch_screen, place_ends, press_at,
}
import ../reading { facts, heading, middle_of, passed }
import ../rules/plane { point }
import ../rules/samples { right_at_90 }

with test_tabs

// Presses a button twice, and expects the second press to change nothing.
fn press_twice(tab: BrowserTab, button: Str, by_finger: Bool) {
  tab.focus(button)
  at = middle_of(tab, button)
  press_at(tab, at, by_finger)
  after_one = tab.screen()
  wait(150ms)
  press_at(tab, at, by_finger)
  expect (button, tab.screen()) == (button, after_one)
  wait(1s)
}

// What comes under the second press depends on the window. It may be a slider, or the picture.
test "a double press does no more than one, on any button that gives way to something else" {
  set_time_limit(5m)
  (width, height) = each((1024, 768), (390, 844), (360, 640))
  by_finger = each(true, false)
  tab = open_touch_screen(width, height)
  tab.set_frame_rate(4)
  for button in ["Cut and drop", "Practice the lift", "Cut and drop", "Second of the pair"] {
    press_twice(tab, button, by_finger)
  }

  for step in ["Free cut", "Cut and drop"] { tab.click(step) }
  for button in [ask_label, back_label, ask_label, "Cut and drop", back_label] {
    press_twice(tab, button, by_finger)
  }
}

test "in the drill, a double click skips neither the result nor the next exercise" {
  tab = open_tab("/")
  place_ends(tab, right_at_90)
  tab.double_click("Cut and drop")
  expect heading(tab) == passed
  wait(1s)
  tab.double_click("Next exercise")
  expect tab.texts(css(".eyebrow")) == ["Exercise 2"] and tab.value("Lift") == "90"
}

test "in a question from Free cut, a double click neither moves a control nor skips the result" {
  set_time_limit(120s)
  tab = open_free_cut()
  (width, height) = each((1280, 800), (360, 740))
  tab.resize(width, height)
  cut_at(tab, 90)
  readings = tab.texts(css(".slider b"))
  wait(1s)
  tab.double_click(ask_label)
  expect facts(tab)[0] == "?" and tab.value("Lift") is "0" | "45" | "135" | "180"
  wait(1s)
  if each(false, true) {
    tab.double_click("Cut and drop")
    expect heading(tab) == "Look again at the lift"
    wait(1s)
  }

  tab.double_click(back_label)
  expect tab.texts(css(".slider b")) == readings and tab.is_visible("Lift it again")
}

// Asks for a cut at 90°, and returns where the Back button is.
fn ask_for_90(tab: BrowserTab, is_answered: Bool) -> Point {
  tab.set_frame_rate(10)
  tab.click("Free cut")
  cut_at(tab, 90)
  tab.click(ask_label)
  if is_answered { tab.click("Cut and drop") }
  wait(1s)
  middle_of(tab, back_label)
}

fn expect_as_cut(tab: BrowserTab) {
  expect tab.texts(css(".slider b")) == ["90°", "Square", "15 cm"]
  expect tab.name_of(css(".stage")) == "The section, cut and dropped"
}

test "a double tap on Back changes nothing, and a tap a second later does" {
  set_time_limit(120s)
  (width, height) = each((1024, 768), (1180, 820))
  tab = open_touch_screen(width, height)
  at = ask_for_90(tab, each(false, true))
  press_at(tab, at, true)
  wait(150ms)
  press_at(tab, at, true)
  expect_as_cut(tab)
  expect tab.is_focused(ask_label)
  wait(1s)
  press_at(tab, point(at.x, middle_of(tab, "Guide length").y), true)
  expect tab.value("Guide length") != "15"
}

test "a second tap on Back changes nothing, though it's a little to one side and slow to lift" {
  tab = open_touch_screen(1024, 768)
  at = ask_for_90(tab, false)
  press_at(tab, at, true)
  wait(450ms)
  tab.finger_down(css("html"), at.x + 25.0, at.y)
  wait(100ms)
  tab.finger_up()
  expect_as_cut(tab)
}

test "after Back, a tap elsewhere counts at once, and so does any tap if Back was pressed by a key" {
  tab = open_touch_screen(1024, 768)
  at = ask_for_90(tab, false)
  if each(false, true) {
    tab.press_in(back_label, "enter")
    press_at(tab, at, true)
  } else {
    press_at(tab, at, true)
    press_at(tab, at + point(100.0, 0.0), true)
  }

  expect tab.value("Guide length") != "15"
}

test "a slider still takes clicks that begin on it" {
  tab = open_free_cut()
  tab.resize(1280, 800)
  if each(false, true) { tab.double_click("Guide length") } else { tab.click("Guide length") }
  expect tab.value("Guide length") == "16"
}
