import json
import test_tabs { BrowserTab, css, open_tab }
import ../driving { cut_at, hand_in, open_at, open_small_phone, place_ends }
import ../reading { drawn_lengths, facts }
import ../rules/cut { Cut, Lift }
import ../rules/exercise { Exercise }
import ../rules/record { Attempt, Verdict }
import ../rules/samples { right_at_0, right_at_45, right_at_90, traveling_at }

with test_tabs

// Sketches 90° as if it were 45°, and then passes at 135° and misses at 75° in the same way.
fn after_three_exercises() -> BrowserTab {
  tab = open_tab("/")
  hand_in(tab, right_at_45)
  tab.click("Practice the lift")
  hand_in(tab, drawn_lengths(tab))
  tab.click("Second of the pair")
  hand_in(tab, right_at_0)
  tab.click("Progress")
  tab
}

test "before any exercise, every angle is untried and there's nothing to forget" {
  tab = open_tab("/")
  tab.click("Progress")
  expect tab.texts(css("h2")) == ["Nothing learned yet"] and tab.is_disabled("Start over")
  expect tab.count(css(".wedge.untried")) == 8
}

test "the angle that's misjudged is named, with the way that the misses lean" {
  tab = after_three_exercises()
  expect tab.texts(css(".eyebrow")) == ["1 of 3 passed"]
  expect tab.texts(css(".brief h2")) == ["Work on Parallel 90°"]
  expect tab.texts(css(".grade"))
    == ["Untried", "Settling", "Misjudged", "Untried", "Untried", "Untried", "Untried", "Untried"]

  // The two misses were 45° and 75° low.
  expect tab.texts(css(".angles .misjudged small"))
    == ["0 of 2 passed. You picture the fall of a lift 60° lower."]
  expect tab.texts(css(".wedge .score"))
    == ["untried", "untried", "0 of 2", "1 of 1", "untried", "untried", "untried", "untried"]
  expect tab.texts(css(".angle-strip .misjudged")) == ["90° Misjudged"]
  expect facts(tab) == ["2", "0", "0", "0"]
}

test "the history lists each exercise, latest first" {
  tab = after_three_exercises()
  expect tab.texts(css("tbody tr > :nth-child(1)")) == ["3", "2", "1"]
  expect tab.texts(css("tbody tr > :nth-child(3)")) == ["75", "135", "90"]
  expect tab.texts(css("tbody tr > :nth-child(7)"))
    == ["Misread the lift", "Passed", "Misread the lift"]
}

test "starting over asks first, and then goes back to the first exercise" {
  tab = after_three_exercises()
  tab.click("Start over")
  tab.press("escape")
  expect tab.texts(css(".eyebrow")) == ["1 of 3 passed"]
  tab.click("Start over")
  tab.click("Forget them")
  tab.reload()
  expect tab.texts(css(".eyebrow")) == ["Exercise 1"] and tab.is_disabled("Clear sketch")
  expect tab.count(css(".angle-strip .untried")) == 8
}

test "the fan runs from straight down to straight up, with each label in its own wedge" {
  tab = open_tab("/")
  tab.click("Progress")
  var below = F64.infinity()
  for number in 1..=8 {
    // The traveling ring starts again from the bottom.
    if number == 6 { below = F64.infinity() }
    label = tab.bounding_box(css(".wedge:nth-child({number}) .angle"))
    wedge = tab.bounding_box(css(".wedge:nth-child({number}) path"))
    expect wedge.y < label.y < wedge.y + wedge.height and label.y < below
    below = label.y
  }
}

test "on a phone, Progress names the hold of each ring and list of angles" {
  tab = open_small_phone()
  tab.click("Progress")
  for place in [".ring-name", ".hold-angles h3"] {
    for name in ["Parallel", "Traveling"] {
      box = tab.bounding_box(css(place, text: name))
      expect box.height >= 13.0 and box.x >= 0.0 and box.x + box.width <= 360.0
    }
  }
}

// Opens Progress on a saved record of sketches at these lifts, with these verdicts.
fn open_after(parallel: [(Lift, Verdict)], traveling: [(Lift, Verdict)] = []) -> BrowserTab {
  var record = Record()
  for hold in Hold.all {
    for (lift, verdict) in (if hold == :parallel { parallel } else { traveling }) {
      exercise = Exercise { task: :sketch, head: :average, cut: Cut { lift, hold } }
      record.add(Attempt { exercise, answer: :sketched([150; 7]), verdict })
    }
  }

  tab = open_tab("/")
  tab.store(:local, "course", json.fill(`{"record": ?}`, record))
  tab.click("Progress")
  tab
}

fn twice_at(lifts: [Lift], verdict: Verdict) -> List<(Lift, Verdict)> {
  lifts.flat_map(lift => [(lift, verdict), (lift, verdict)])
}

test "the headline names up to two weak angles, and calls them all steady only when they are" {
  for (results, headline) in [
    (twice_at([45, 180], :unexplained), "Work on Parallel 45° and Parallel 180°"),
    (twice_at([0, 45, 180], :unexplained), "3 angles to work on"),
    (twice_at([0, 45, 90, 135], :passed), "No weak angle so far"),
    (twice_at([0, 45, 90, 135, 180], :passed), "No weak angle so far"),
  ] {
    tab = open_after(results)
    expect tab.texts(css(".brief h2")) == [headline]
    tab.close()
  }

  tab = open_after(
    twice_at([0, 45, 90, 135, 180], :passed),
    traveling: twice_at([45, 90, 135], :passed),
  )
  expect tab.texts(css(".brief h2")) == ["Every angle is steady"]
}

test "misses on the line and the head are counted, but no angle is blamed for them" {
  tab = open_after(
    twice_at([45], :misread(:no_drape)) + [(90, :misread(:other_line(30))), (135, :unexplained)]
  )
  expect tab.texts(css(".grade"))
    == ["Untried", "Misjudged", "Untried", "Untried", "Untried", "Untried", "Untried", "Untried"]
  expect facts(tab) == ["0", "1", "2", "0"]
  expect tab.texts(css("tbody tr > :nth-child(7)"))
    == ["Missed", "Misread the line", "Misread the head", "Misread the head"]
}

test "a lean is named from 10° either way" {
  (pictured, lean) = each(
    (80, "You picture the fall of a lift 10° lower."),
    (95, "Your misses lean neither way."),
    (100, "You picture the fall of a lift 10° higher."),
  )
  tab = open_after([(90, :misread(:other_lift(pictured)))])
  expect tab.texts(css(".angles .misjudged small")) == ["0 of 1 passed. {lean}"]
}

test "the history keeps its numbers once the oldest attempts are forgotten" {
  tab = open_after(twice_at(List.filled(51, 90), :passed))
  expect tab.texts(css(".eyebrow")) == ["102 of 102 passed"]
  expect tab.texts(css("tbody tr > :nth-child(1)"))[..2] == ["102", "101"]
}

test "the history gives both the picture's lift and the one that was chosen" {
  tab = open_at(Exercise { task: :choose_lift, head: :flat, cut: Cut { lift: 90, tilt: 30 } })
  cut_at(tab, 95)
  tab.click("Progress")
  expect tab.texts(css("tbody tr > *"))
    == ["1", "Parallel", "90", "30°, crown longer", "Flat", "Chose 95°", "Passed"]
}

test "starting over drops a sketch of the first exercise that another tab went on to answer" {
  tab = open_tab("/")
  place_ends(tab, right_at_45)
  open_tab("/").click("Cut and drop")
  tab.click("Progress")
  tab.click("Start over")
  tab.click("Forget them")
  tab.click("Drill")
  expect tab.is_disabled("Clear sketch")
}

test "a miss at traveling 135° is held against that angle, and parallel 135° stays untried" {
  tab = open_at(traveling_at(:choose_lift, 135))
  cut_at(tab, 90)
  tab.click("Progress")
  expect tab.texts(css(".brief h2")) == ["Work on Traveling 135°"]
  expect tab.texts(css(".hold-angles h3")) == ["Parallel", "Traveling"]
  expect tab.texts(css("[aria-label='Parallel angles'] .grade")) == List.filled(5, "Untried")
  expect tab.texts(css("[aria-label='Traveling angles'] .grade"))
    == ["Misjudged", "Untried", "Untried"]
  expect tab.texts(css("[aria-label='Traveling angles'] small")) == [
    "0 of 1 passed. You picture the fall of a lift 45° higher.",
    "Lifts from 70° to 110°.",
    "Lifts from 45° to 65°.",
  ]
  expect tab.texts(css(".wedge.traveling .score")) == ["untried", "untried", "0 of 1"]
  expect tab.texts(css(".angle-strip .traveling li"))
    == ["45° Untried", "90° Untried", "135° Misjudged"]
  expect tab.texts(css("tbody tr > *"))
    == ["1", "Traveling", "135", "Square", "Average", "Chose 90°", "Misread the lift"]
}

test "a misreading of the hold is counted, and no angle gains a try" {
  tab = open_at(traveling_at(:sketch, 90))
  hand_in(tab, right_at_90)
  tab.click("Progress")
  expect tab.texts(css(".grade")) == List.filled(8, "Untried")
  expect tab.texts(css(".facts dt"))[3] == "Misread the hold"
  expect facts(tab) == ["0", "0", "0", "1"]
  expect tab.texts(css("tbody tr > :nth-child(7)")) == ["Misread the hold"]
}
