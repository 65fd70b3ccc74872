import json
import test_tabs { BrowserTab, css, open_tab }
import ./reading { heading }
import ./rules/cut { Cut }
import ./rules/hair

with test_tabs

fn sketched_at(lift: cut.Lift) -> Answer { :sketched(hair.after_cut(:average, Cut { lift }).ends) }

// A new course after these answers, each followed by a press on the button that moves on.
fn after(answers: [Answer]) -> Course {
  var course = Course()
  for answer in answers {
    course.submit_at(course.place(), answer)
    course.advance_from(course.place(), 1)
  }

  course
}

fn answered(take course: Course, answer: Answer) -> Course {
  course.submit_at(course.place(), answer)
  course
}

// A tab that shows `shown`, and was frozen while another tab saved `latest`.
fn stale_tab(shown: Course, latest: Course) -> BrowserTab {
  tab = open_tab("/")
  tab.store(:local, "course", json.encode(shown))
  tab.store(:local, "course", json.encode(latest), is_heard: false)
  tab
}

fn stored(tab: BrowserTab) -> Course {
  json.decode<Course>(tab.stored(:local, "course") else panic("nothing is saved"))
}

test "an answer from a stale tab isn't counted for an exercise that it never showed" {
  latest = after([sketched_at(45)])
  tab = stale_tab(Course(), latest)
  expect tab.texts(css(".eyebrow")) == ["Exercise 1"]
  tab.click("Cut and drop")
  expect stored(tab) == latest
  expect tab.texts(css(".eyebrow")) == ["Exercise 2 · Pair on the lift, 1 of 2"]
}

test "nor is it counted for another exercise of the same number, after starting over" {
  latest = after([sketched_at(90)])
  tab = stale_tab(after([sketched_at(45)]), latest)
  tab.click("Cut and drop")
  expect stored(tab) == latest and heading(tab) == "Which lift leaves this shape?"
}

test "nor for a later exercise that happens to be the same cut" {
  latest = json.decode<Course>(`{"number": 9}`)
  tab = stale_tab(Course(), latest)
  tab.click("Cut and drop")
  expect stored(tab) == latest and tab.texts(css(".eyebrow")) == ["Exercise 9"]
}

test "when two tabs answer one exercise, the first answer stands" {
  latest = answered(Course(), sketched_at(90))
  tab = stale_tab(Course(), latest)
  tab.click("Cut and drop")
  expect stored(tab) == latest and heading(tab) == "That's where it falls"
}

test "moving on in a stale tab doesn't skip the result of a later exercise" {
  latest = answered(after([sketched_at(45)]), sketched_at(135))
  tab = stale_tab(answered(Course(), sketched_at(45)), latest)
  tab.click("Practice the lift")
  expect stored(tab) == latest
}

test "nor of another exercise of the same number, after starting over" {
  latest = answered(after([sketched_at(90)]), :lifted(0))
  tab = stale_tab(answered(after([sketched_at(45)]), sketched_at(135)), latest)
  tab.click("Second of the pair")
  expect stored(tab) == latest
}

test "nor another result of the first exercise, which is the same after starting over" {
  latest = answered(Course(), sketched_at(45))
  tab = stale_tab(answered(Course(), sketched_at(90)), latest)
  tab.click("Next exercise")
  expect stored(tab) == latest and heading(tab) == "Look again at the lift"
}
