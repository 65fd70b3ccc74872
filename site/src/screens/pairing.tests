import test_tabs { BrowserTab, css, open_tab, wait }
import ../driving { cut_at, hand_in, open_at }
import ../reading { drawn_lengths, facts, heading, passed, points_of }
import ../rules/cut { Cut }
import ../rules/plane { Point }
import ../rules/samples { parallel_at, right_at_45, right_at_90, traveling_at }

with test_tabs

// The held locks are drawn up to the line, so their lengths are the right answer.
fn pass(tab: BrowserTab) { hand_in(tab, drawn_lengths(tab)) }

test "a mistake about the lift brings two exercises that change only the lift" {
  tab = open_tab("/")
  hand_in(tab, right_at_45)
  tab.click("Practice the lift")
  expect tab.texts(css(".eyebrow")) == ["Exercise 2 · Pair on the lift, 1 of 2"]
  expect facts(tab) == ["135°", "Parallel", "Square", "Average", "15 cm"]
  expect tab.texts(css(".changed dt")) == ["Lift"] and tab.count(css(".earlier")) == 0
  pass(tab)
  tab.click("Second of the pair")
  tab.reload()
  expect facts(tab) == ["75°", "Parallel", "Square", "Average", "15 cm"]

  // At 135° the nape fell out of the section, and kept its full length.
  expect points_of(tab, ".earlier .hem")[6].y == 270.0
  expect tab.texts(css(".pair-note figcaption")) == ["135°"]
  pass(tab)
  expect tab.texts(css(".pair-note figcaption")) == ["135°", "75°"]
  tab.click("Next exercise")
  expect tab.texts(css(".eyebrow")) == ["Exercise 4"] and tab.count(css(".changed")) == 0
}

test "a mistake about the line brings a pair that changes only the line, and says what that did" {
  tab = open_at(Exercise { task: :sketch, head: :average, cut: Cut { lift: 90, tilt: 30 } })
  hand_in(tab, right_at_90)
  tab.click("Practice the line")
  expect facts(tab) == ["90°", "Parallel", "30°, crown shorter", "Average", "15 cm"]
  pass(tab)
  tab.click("Second of the pair")
  expect facts(tab) == ["90°", "Parallel", "30°, crown longer", "Average", "15 cm"]
  pass(tab)

  expect tab.texts(css(".pair-note figcaption")) == ["Leaning in", "Leaning out"]

  // The crown goes from 140 to 230 mm, a millimeter of it sideways, and the nape from 197 to 128.
  expect tab.has_text(
    css(".pair-note"),
    "the crown's end 8.9 cm lower and the nape's 6.9 cm higher",
  )
}

test "a mistake about the head's curve brings a pair that changes only the head" {
  tab = open_at(Exercise { task: :sketch, head: :round, cut: Cut { lift: 90 } })
  hand_in(tab, [265, 205, 168, 150, 154, 168, 190])
  tab.click("Practice the head")
  expect facts(tab) == ["90°", "Parallel", "Square", "Flat", "15 cm"]
  pass(tab)
  tab.click("Second of the pair")
  expect facts(tab) == ["90°", "Parallel", "Square", "Round", "15 cm"]
  expect tab.texts(css(".changed dt")) == ["Head"]
}

test "a pair of lifts to choose doesn't give away the second's answer" {
  tab = open_at(parallel_at(:choose_lift, 90))
  cut_at(tab, 0)
  tab.click("Practice the lift")
  cut_at(tab, 135)
  tab.click("Second of the pair")
  expect heading(tab) == "Which lift leaves this shape?" and not tab.screen().contains("75°")
  cut_at(tab, 80)
  expect heading(tab) == passed and tab.screen().contains("75°")
}

// Where the ends hang in the picture that this selector finds, from the crown to the nape.
fn tips_in(tab: BrowserTab, picture: Str) -> List<Point> {
  List.filled_by(7, strand => {
    points_of(tab, "{picture} .strand-{strand} .body").last() else panic("the lock is empty")
  })
}

// Passes the exercise, and returns where its ends fell.
fn pass_and_drop(tab: BrowserTab) -> List<Point> {
  pass(tab)
  wait(3s)
  tips_in(tab, ".stage")
}

test "the second half shows how the first really fell, and its own fall only once it's answered" {
  tab = open_at(Exercise { task: :sketch, head: :round, cut: Cut { lift: 90 } })
  tab.set_frame_rate(4)
  hand_in(tab, [265, 205, 168, 150, 154, 168, 190])
  tab.click("Practice the head")
  first = pass_and_drop(tab)
  tab.click("Second of the pair")
  expect tips_in(tab, ".pair-note .photo") == first and points_of(tab, ".earlier .hem") == first

  second = pass_and_drop(tab)
  expect tips_in(tab, ".pair-note .photo:nth-of-type(1)") == first
  expect tips_in(tab, ".pair-note .photo:nth-of-type(2)") == second and second != first
  expect tab.texts(css(".pair-note figcaption")) == ["Flat", "Round"]
}

test "a mistake about the hold brings a parallel sketch, and then the same cut traveling" {
  tab = open_at(traveling_at(:sketch, 90))
  hand_in(tab, right_at_90)
  expect heading(tab) == "Look again at the hold"
  expect tab.has_text(css(".brief"), "which leaves the crown shorter and the nape shorter")
  tab.click("Practice the hold")
  expect tab.texts(css(".eyebrow")) == ["Exercise 2 · Pair on the hold, 1 of 2"]
  expect heading(tab) == "Where will it fall?" and tab.texts(css(".changed dt")) == ["Hold"]
  expect facts(tab) == ["90°", "Parallel", "Square", "Average", "15 cm"]
  pass(tab)
  tab.click("Second of the pair")
  tab.reload()
  expect heading(tab) == "Where will it fall?"
  expect facts(tab) == ["90°", "Traveling", "Square", "Average", "15 cm"]
  pass(tab)
  expect tab.texts(css(".pair-note figcaption")) == ["Parallel", "Traveling"]

  // The crown goes from 185 to 150 mm, and the nape from 174 to 150.
  expect tab.has_text(
    css(".pair-note"),
    "the crown's end 3.5 cm higher and the nape's 2.4 cm higher",
  )
}

test "90° for a traveling 135° shows both lifts, and brings traveling 75° and then 135°" {
  tab = open_at(traveling_at(:choose_lift, 135))
  cut_at(tab, 90)
  expect facts(tab)[..2] == ["Yours 90°, picture's 135°", "Traveling"]
  for (button, lift) in [("Practice the lift", 75), ("Second of the pair", 135)] {
    tab.click(button)
    cut_at(tab, lift)
    expect facts(tab) == ["{lift}°", "Traveling", "Square", "Average", "15 cm"]
  }
}

test "after a 165° picture, the pair opens where 165° misses, and 180° comes second" {
  tab = open_at(parallel_at(:choose_lift, 165))
  cut_at(tab, 135)
  for (button, lift, verdict) in [
    ("Practice the lift", 120, "Look again at the lift"),
    ("Second of the pair", 180, passed),
  ] {
    tab.click(button)
    cut_at(tab, 165)
    expect facts(tab)[0] == "Yours 165°, picture's {lift}°" and heading(tab) == verdict
  }
}

test "after 45° for a 90° picture, the pair is 135° and then 75°" {
  tab = open_at(parallel_at(:choose_lift, 90))
  cut_at(tab, 45)
  for (button, lift) in [("Practice the lift", 135), ("Second of the pair", 75)] {
    tab.click(button)
    cut_at(tab, lift)
    expect facts(tab)[0] == "{lift}°"
  }
}

test "after a sketch of traveling 120°, the pair is traveling 75° and then 135°" {
  tab = open_at(traveling_at(:sketch, 120))
  hand_in(tab, [150; 7])
  tab.click("Practice the lift")
  expect facts(tab)[..2] == ["75°", "Traveling"]
  pass(tab)
  tab.click("Second of the pair")
  expect facts(tab)[..2] == ["135°", "Traveling"]
}

// Chooses 135° for a 165° picture, and goes on to the pair, which is 120° and then 180°.
fn open_pair_after_165() -> BrowserTab {
  tab = open_at(parallel_at(:choose_lift, 165))
  tab.type("Lift", "135")
  for step in ["Cut and drop", "Practice the lift"] { tab.click(step) }
  tab
}

test "a pair of lifts to choose says why it came, and outlines its first half only in the second" {
  tab = open_pair_after_165()
  expect tab.texts(css(".pair-note")) == [
    "This is a cut that you missed, with only the lift changed. "
      + "It changes once more in the next exercise.",
  ]
  expect tab.count(css(".earlier")) == 0
  expect tab.texts(css(".legend span")) == ["The shape to cut", "A mark every 5 cm"]
  first = points_of(tab, ".target .hem")

  cut_at(tab, 120)
  expect facts(tab)[0] == "120°"
  tab.click("Second of the pair")
  expect points_of(tab, ".earlier .hem") == first and points_of(tab, ".target .hem") != first
  expect tab.texts(css(".legend span"))
    == ["The shape to cut", "First of the pair", "A mark every 5 cm"]
}

test "an end that neither half of a pair cuts is said to be where it was" {
  tab = open_pair_after_165()
  tab.type("Lift", "120")
  for step in ["Cut and drop", "Second of the pair"] { tab.click(step) }
  cut_at(tab, 180)
  expect tab.texts(css(".pair-note p"))
    == ["Changing only the lift leaves the crown's end 6.4 cm higher and the nape's where it was."]
}
