import test_tabs { BrowserTab, css, open_tab, wait }
import ./driving { open_at, open_small_phone, open_touch_screen, press_at }
import ./reading { heading, middle_of, points_of }
import ./rules/exercise { Task }
import ./rules/samples { traveling_at }

with test_tabs

test "every screen fits a phone" {
  tab = open_small_phone()
  for step in ["Place the ends with sliders", "Cut and drop", "Free cut", "Progress"] {
    tab.click(step)
    expect not tab.overflows_horizontally(css("html"))
  }
}

test "so does a question from Free cut, before and after its answer" {
  tab = open_small_phone()
  for step in ["Free cut", "Cut and drop", "Ask for this shape", "Cut and drop"] {
    tab.click(step)
    expect not tab.overflows_horizontally(css("html"))
  }
}

test "on a phone, Progress names the hold of each ring and list of angles" {
  tab = open_small_phone()
  tab.click("Progress")
  for place in [".ring-name", ".hold-angles h3"] {
    for name in ["Parallel", "Traveling"] {
      box = tab.bounding_box(css(place, text: name))
      expect box.height >= 13.0 and box.x >= 0.0 and box.x + box.width <= 360.0
    }
  }
}

test "a fingertip picks up an end that it only lands near" {
  tab = open_small_phone()
  tab.finger_down(css(".stage"), 56.0, 148.0)
  tab.finger_move(css(".stage"), 56.0, 240.0)
  tab.finger_up()
  expect points_of(tab, ".sketch .hem")[6].y.is_near(240.0, 2.0)
}

test "a stroke that's left behind on another screen leaves no pencil line" {
  tab = open_tab("/")
  tab.point_at(css(".stage"), 200.0, 200.0)
  tab.pointer_down()
  tab.point_at(css(".stage"), 250.0, 200.0)
  expect tab.attribute(css(".trace"), "points") != ""
  tab.press_in("Drill", "right")
  tab.pointer_up()
  tab.click("Drill")
  expect tab.attribute(css(".trace"), "points") == ""
}

// Presses a button twice, and expects the second press to change nothing.
fn press_twice(tab: BrowserTab, button: Str, by_finger: Bool) {
  tab.focus(button)
  at = middle_of(tab, button)
  press_at(tab, at, by_finger)
  after_one = tab.screen()
  wait(150ms)
  press_at(tab, at, by_finger)
  expect (button, tab.screen()) == (button, after_one)
  wait(1s)
}

// What comes under the second press depends on the window. It may be a slider, or the picture.
test "a double press does no more than one, on any button that gives way to something else" {
  set_time_limit(5m)
  (width, height) = each((1024, 768), (390, 844), (360, 640))
  by_finger = each(true, false)
  tab = open_touch_screen(width, height)
  tab.set_frame_rate(4)
  for button in ["Cut and drop", "Practice the lift", "Cut and drop", "Second of the pair"] {
    press_twice(tab, button, by_finger)
  }

  for step in ["Free cut", "Cut and drop"] { tab.click(step) }
  (ask, back) = ("Ask for this shape", "Back to Free cut")
  for button in [ask, back, ask, "Cut and drop", back] { press_twice(tab, button, by_finger) }
}

test "the primer is open for the first exercise only" {
  tab = open_tab("/")
  expect tab.is_visible("The middle strand, which the cut's length is measured along.")
  tab.click("Cut and drop")
  wait(1s)
  tab.click("Practice the lift")
  expect heading(tab) == "Where will it fall?"
  expect not tab.is_visible("The middle strand, which the cut's length is measured along.")
}

test "no run of clicks, typing and reloads breaks the page" {
  set_time_limit(120s)
  tab = open_tab("/")
  tab.set_frame_rate(2)
  tab.run_random_steps(150)
}

test "nor does one that starts at a traveling exercise" {
  set_time_limit(120s)
  tab = open_at(traveling_at(each(Task.sketch, Task.choose_lift), 135))
  tab.set_frame_rate(2)
  tab.run_random_steps(50)
}

test "nor does one that starts at a question from Free cut" {
  set_time_limit(120s)
  tab = open_tab("/")
  tab.set_frame_rate(2)
  for step in ["Free cut", "Traveling", "Cut and drop", "Ask for this shape"] { tab.click(step) }
  tab.run_random_steps(50)
}
