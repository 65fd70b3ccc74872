import json
import test_tabs { BrowserTab, css, open_tab }
import ./driving { cut_at, hand_in }
import ./reading { drawn_lengths, facts, heading, passed }
import ./rules/cut { Cut }
import ./rules/exercise { Exercise }
import ./rules/record
import ./rules/samples { parallel_at, sketched_at }

with test_tabs

// A new course after these answers, each followed by a press on the button that moves on.
fn course_after(answers: [Answer]) -> Course {
  var course = Course()
  for answer in answers {
    course.submit_at(course.place(), answer)
    course.advance_from(course.place(), 1)
  }

  course
}

fn answered(take course: Course, answer: Answer) -> Course {
  course.submit_at(course.place(), answer)
  course
}

// A tab that shows `shown`, and was frozen while another tab saved `latest`.
fn stale_tab(shown: Course, latest: Course) -> BrowserTab {
  tab = open_tab("/")
  tab.store(:local, "course", json.encode(shown))
  tab.store(:local, "course", json.encode(latest), is_heard: false)
  tab
}

fn stored(tab: BrowserTab) -> Course {
  json.decode<Course>(tab.stored(:local, "course") else panic("nothing is saved"))
}

test "an answer from a stale tab isn't counted for an exercise that it never showed" {
  latest = course_after([sketched_at(45)])
  tab = stale_tab(Course(), latest)
  expect tab.texts(css(".eyebrow")) == ["Exercise 1"]
  tab.click("Cut and drop")
  expect stored(tab) == latest
  expect tab.texts(css(".eyebrow")) == ["Exercise 2 · Pair on the lift, 1 of 2"]
}

test "a stale tab's answer isn't counted for an exercise of the same number, after starting over" {
  latest = course_after([sketched_at(90)])
  tab = stale_tab(course_after([sketched_at(45)]), latest)
  tab.click("Cut and drop")
  expect stored(tab) == latest and heading(tab) == "Which lift leaves this shape?"
}

test "a stale tab's answer isn't counted for a later exercise that happens to be the same cut" {
  latest = json.decode<Course>(`{"number": 9}`)
  tab = stale_tab(Course(), latest)
  tab.click("Cut and drop")
  expect stored(tab) == latest and tab.texts(css(".eyebrow")) == ["Exercise 9"]
}

test "when two tabs answer one exercise, the first answer stands" {
  latest = answered(Course(), sketched_at(90))
  tab = stale_tab(Course(), latest)
  tab.click("Cut and drop")
  expect stored(tab) == latest and heading(tab) == passed
}

test "moving on in a stale tab doesn't skip the result of a later exercise" {
  latest = answered(course_after([sketched_at(45)]), sketched_at(135))
  tab = stale_tab(answered(Course(), sketched_at(45)), latest)
  tab.click("Practice the lift")
  expect stored(tab) == latest
}

test "a stale tab doesn't skip the result of an exercise of the same number, after starting over" {
  latest = answered(course_after([sketched_at(90)]), :lifted(0))
  tab = stale_tab(answered(course_after([sketched_at(45)]), sketched_at(135)), latest)
  tab.click("Second of the pair")
  expect stored(tab) == latest
}

test "a stale tab doesn't skip another result of the first exercise, after starting over" {
  latest = answered(Course(), sketched_at(45))
  tab = stale_tab(answered(Course(), sketched_at(90)), latest)
  tab.click("Next exercise")
  expect stored(tab) == latest and heading(tab) == "Look again at the lift"
}

// The page saved this before cuts had a hold. It's in the second half of a pair, and one more
// waits.
const before_holds = `{"number":4,"step":{"second_of":{"factor":"lift",`
  + `"first":{"task":"choose_lift","head":"average","cut":{"lift":75,"tilt":0,"guide_cm":14}},`
  + `"second":{"task":"choose_lift","head":"average","cut":{"lift":15,"tilt":0,"guide_cm":14}}}},`
  + `"owed":[{"factor":"lift",`
  + `"first":{"task":"choose_lift","head":"average","cut":{"lift":120,"tilt":0,"guide_cm":14}},`
  + `"second":{"task":"choose_lift","head":"average","cut":{"lift":60,"tilt":0,"guide_cm":14}}}],`
  + `"record":{"attempts":[`
  + `{"exercise":{"task":"sketch","head":"average","cut":{"lift":90,"tilt":0,"guide_cm":15}},`
  + `"answer":{"sketched":[185,165,154,150,152,159,174]},"verdict":"passed"},`
  + `{"exercise":{"task":"choose_lift","head":"average","cut":{"lift":30,"tilt":0,"guide_cm":14}},`
  + `"answer":{"lifted":180},"verdict":{"misread":{"other_lift":30}}},`
  + `{"exercise":{"task":"choose_lift","head":"average","cut":{"lift":75,"tilt":0,"guide_cm":14}},`
  + `"answer":{"lifted":0},"verdict":{"misread":{"other_lift":75}}}],"answered":3,"passed":1}}`

test "a course that was saved before there were holds opens with nothing lost, all of it parallel" {
  tab = open_tab("/")
  tab.store(:local, "course", before_holds)
  tab.reload()
  expect tab.texts(css(".eyebrow")) == ["Exercise 4 · Pair on the lift, 2 of 2"]

  tab.click("Progress")
  expect tab.texts(css(".eyebrow")) == ["1 of 3 passed"]
  expect tab.texts(css(".wedge.parallel .score"))
    == ["untried", "0 of 1", "1 of 2", "untried", "untried"]
  expect tab.texts(css(".angle-strip .parallel .misjudged")) == ["45° Misjudged", "90° Misjudged"]
  expect tab.count(css(".wedge.traveling.untried")) == 3
  expect facts(tab) == ["2", "0", "0", "0"]
  expect tab.texts(css("tbody tr > :nth-child(2)")) == List.filled(3, "Parallel")

  tab.click("Drill")
  cut_at(tab, 15)
  expect facts(tab) == ["15°", "Parallel", "Square", "Average", "14 cm"]
  tab.click("Next exercise")
  hand_in(tab, drawn_lengths(tab))
  tab.click("Practice the lift")
  expect stored(tab).step.exercise().cut == Cut { lift: 120, guide_cm: 14 }
}

test "a pair that's already saved keeps its order, even if copying passes its first half" {
  tab = open_tab("/")
  (missed, first, second) =
    (parallel_at(:choose_lift, 165), parallel_at(:choose_lift, 180), parallel_at(:choose_lift, 120))
  tab.store(
    :local,
    "course",
    json.fill(
      `{"step": {"single": ?}, "attempt": ?, "owed": [{"factor": "lift", "first": ?, "second": ?}]}`,
      missed,
      record.judge(missed, :lifted(135)),
      first,
      second,
    ),
  )
  tab.reload()
  tab.click("Practice the lift")
  expect stored(tab).step.exercise() == first
}

test "a damaged save starts the drill afresh" {
  tab = open_tab("/")
  tab.store(
    :local,
    "course",
    `{"step": {"single": {"task": "sketch", "head": "flat", "cut": {"lift": 7}}}}`,
  )
  tab.reload()
  expect facts(tab) == ["90°", "Parallel", "Square", "Average", "15 cm"]
}
