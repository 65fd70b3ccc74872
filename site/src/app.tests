import test_tabs { css, open_tab }
import ./driving { open_at, open_small_phone, place_ends }
import ./reading { drawn_tip, facts, heading, points_of }
import ./rules/exercise { Task }
import ./rules/samples { traveling_at }

with test_tabs

test "the exercise that README.md works through goes just as it says" {
  tab = open_tab("/")
  expect tab.texts(css(".eyebrow")) == ["Exercise 1"] and heading(tab) == "Where will it fall?"
  expect facts(tab) == ["90°", "Parallel", "Square", "Average", "15 cm"]
  place_ends(tab, [190, 170, 150, 150, 150, 160, 170])
  expect tab.texts(css(".slider b"))
    == ["19.0 cm", "17.0 cm", "15.0 cm", "15.0 cm", "16.0 cm", "17.0 cm"]

  tab.click("Cut and drop")
  expect heading(tab) == "That's where it falls"
  expect tab.texts(css(".brief h2 + p")) == [
    "Every end of your sketch is within 0.5 cm. "
      + "Near level, the lengths differ, because the head curves away from the straight line.",
  ]
  expect tab.texts(css(".offsets b")) == [
    "0.5 cm long", "0.5 cm long", "0.4 cm short", "exact", "0.2 cm short", "0.1 cm long",
    "0.4 cm short",
  ]

  tab.type("Lift the cut hair again", "90")
  line = points_of(tab, ".cutting-line")[0]
  for strand in 0..7 { expect drawn_tip(tab, strand).x.is_near(line.x, 0.6) }

  tab.click("Next exercise")
  expect tab.texts(css(".eyebrow")) == ["Exercise 2"]
  expect heading(tab) == "Which lift leaves this shape?"
}

test "README.md's exercise brings a pair on the lift if its sketch is left level" {
  tab = open_tab("/")
  tab.click("Cut and drop")
  expect heading(tab) == "Look again at the lift"
  tab.click("Practice the lift")
  expect tab.texts(css(".eyebrow")) == ["Exercise 2 · Pair on the lift, 1 of 2"]
}

test "every screen fits a phone" {
  tab = open_small_phone()
  for step in ["Place the ends with sliders", "Cut and drop", "Free cut", "Progress"] {
    tab.click(step)
    expect not tab.overflows_horizontally(css("html"))
  }
}

test "a question from Free cut fits a phone, before and after its answer" {
  tab = open_small_phone()
  for step in ["Free cut", "Cut and drop", "Ask for this shape", "Cut and drop"] {
    tab.click(step)
    expect not tab.overflows_horizontally(css("html"))
  }
}

test "no run of clicks, typing and reloads breaks the page" {
  set_time_limit(120s)
  tab = open_tab("/")
  tab.set_frame_rate(2)
  tab.run_random_steps(150)
}

test "no run of random steps from a traveling exercise breaks the page" {
  set_time_limit(120s)
  tab = open_at(traveling_at(each(Task.sketch, Task.choose_lift), 135))
  tab.set_frame_rate(2)
  tab.run_random_steps(50)
}

test "no run of random steps from Free cut's question breaks the page" {
  set_time_limit(120s)
  tab = open_tab("/")
  tab.set_frame_rate(2)
  for step in ["Free cut", "Traveling", "Cut and drop", "Ask for this shape"] { tab.click(step) }
  tab.run_random_steps(50)
}
