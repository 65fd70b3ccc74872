import test_tabs { BrowserTab, css, open_tab }
import ../reading { drawn_lengths, place_ends }

with test_tabs

fn hand_in(tab: BrowserTab, ends: [Int]) {
  place_ends(tab, ends)
  tab.click("Cut and drop")
}

// Sketches 90° as if it were 45°, and then passes at 135° and misses at 75° in the same way.
fn after_three_exercises() -> BrowserTab {
  tab = open_tab("/")
  hand_in(tab, [232, 201, 173, 150, 131, 117, 111])
  tab.click("Practice the lift")
  hand_in(tab, drawn_lengths(tab))
  tab.click("Second of the pair")
  hand_in(tab, [260, 219, 183, 150, 120, 92, 69])
  tab.click("Progress")
  tab
}

test "before any exercise, every angle is untried and there's nothing to forget" {
  tab = open_tab("/")
  tab.click("Progress")
  expect tab.texts(css("h2")) == ["Nothing learned yet"] and tab.is_disabled("Start over")
  expect tab.count(css(".wedge.untried")) == 5
}

test "the angle that's misjudged is named, with the way that the misses lean" {
  tab = after_three_exercises()
  expect tab.texts(css(".eyebrow")) == ["1 of 3 passed"]
  expect tab.texts(css(".brief h2")) == ["Work on 90°"]
  expect tab.texts(css(".grade")) == ["Untried", "Settling", "Misjudged", "Untried", "Untried"]

  // The two misses were 45° and 75° low.
  expect tab.texts(css(".angles .misjudged small"))
    == ["0 of 2 passed. You picture the fall of a lift 60° lower."]
  expect tab.texts(css(".wedge .score")) == ["untried", "untried", "0 of 2", "1 of 1", "untried"]
  expect tab.texts(css(".angle-strip .misjudged")) == ["90° Misjudged"]
  expect tab.texts(css(".facts dd")) == ["2", "0", "0"]
}

test "the history lists each exercise, latest first" {
  tab = after_three_exercises()
  expect tab.texts(css("tbody tr > :nth-child(1)")) == ["3", "2", "1"]
  expect tab.texts(css("tbody tr > :nth-child(2)")) == ["75", "135", "90"]
  expect tab.texts(css("tbody tr > :nth-child(6)"))
    == ["Misread the lift", "Passed", "Misread the lift"]
}

test "starting over asks first, and then goes back to the first exercise" {
  tab = after_three_exercises()
  tab.click("Start over")
  tab.press("escape")
  expect tab.texts(css(".eyebrow")) == ["1 of 3 passed"]
  tab.click("Start over")
  tab.click("Forget them")
  tab.reload()
  expect tab.texts(css(".eyebrow")) == ["Exercise 1"] and tab.is_disabled("Clear sketch")
  expect tab.count(css(".angle-strip .untried")) == 5
}

test "the fan runs from straight down to straight up, with each label in its own wedge" {
  tab = open_tab("/")
  tab.click("Progress")
  var below = F64.infinity()
  for number in 1..=5 {
    label = tab.bounding_box(css(".wedge:nth-child({number}) .angle"))
    wedge = tab.bounding_box(css(".wedge:nth-child({number}) path"))
    expect wedge.y < label.y < wedge.y + wedge.height and label.y < below
    below = label.y
  }
}
