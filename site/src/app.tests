import test_tabs { css, open_tab }
import ./driving { open_at, open_small_phone }
import ./rules/exercise { Task }
import ./rules/samples { traveling_at }

with test_tabs

test "every screen fits a phone" {
  tab = open_small_phone()
  for step in ["Place the ends with sliders", "Cut and drop", "Free cut", "Progress"] {
    tab.click(step)
    expect not tab.overflows_horizontally(css("html"))
  }
}

test "a question from Free cut fits a phone, before and after its answer" {
  tab = open_small_phone()
  for step in ["Free cut", "Cut and drop", "Ask for this shape", "Cut and drop"] {
    tab.click(step)
    expect not tab.overflows_horizontally(css("html"))
  }
}

test "no run of clicks, typing and reloads breaks the page" {
  set_time_limit(120s)
  tab = open_tab("/")
  tab.set_frame_rate(2)
  tab.run_random_steps(150)
}

test "no run of random steps from a traveling exercise breaks the page" {
  set_time_limit(120s)
  tab = open_at(traveling_at(each(Task.sketch, Task.choose_lift), 135))
  tab.set_frame_rate(2)
  tab.run_random_steps(50)
}

test "no run of random steps from Free cut's question breaks the page" {
  set_time_limit(120s)
  tab = open_tab("/")
  tab.set_frame_rate(2)
  for step in ["Free cut", "Traveling", "Cut and drop", "Ask for this shape"] { tab.click(step) }
  tab.run_random_steps(50)
}
