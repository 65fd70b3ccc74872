import test_tabs { BrowserTab, css, open_tab, wait }
import ../driving { ask_label, back_label, cut_at, open_at, open_free_cut, place_ends }
import ../picture/outline { tips }
import ../reading { drawn_lengths, drawn_tip, facts, heading, passed, points_of, range_of }
import ../rules/hair { Ends }
import ../rules/head { Head }
import ../rules/path { gravity }
import ../rules/samples { parallel_at, right_at_0, right_at_45, right_at_90 }

with test_tabs

const missed_lift = "Look again at the lift"

fn expect_dots(tab: BrowserTab, head: Head, ends: Ends) {
  dots = points_of(tab, ".target .hem")
  for strand, tip in tips(head, ends, gravity) { expect (dots[strand] - tip).length() < 0.01 }
}

test "a cut at 45° is asked for with its lift hidden, and is judged as in the drill" {
  (chosen, verdict) = each((30, missed_lift), (35, passed), (55, passed), (60, missed_lift))
  tab = open_free_cut()
  cut_at(tab, 45)
  tab.click(ask_label)
  expect heading(tab) == "Which lift leaves this shape?" and tab.is_focused(css("h2"))
  expect tab.texts(css(".eyebrow")) == ["An aside · It counts toward nothing"]
  expect_dots(tab, :average, right_at_45)
  expect facts(tab) == ["?", "Parallel", "Square", "Average", "15 cm"]
  expect not tab.has_text(css("main"), "45°")
  cut_at(tab, chosen)
  expect heading(tab) == verdict and tab.is_focused(css("h2"))
  expect tab.has_text(css("main"), "You lifted to {chosen}°, and the picture was cut at 45°.")
}

test "the dots are where Free cut drew the ends, and the apprentice cuts uncut hair" {
  tab = open_free_cut()
  tab.set_frame_rate(4)
  cut_at(tab, 90)
  wait(3s)
  shown = List.filled_by(7, strand => drawn_tip(tab, strand))
  tab.click(ask_label)
  expect points_of(tab, ".target .hem") == shown
  cut_at(tab, 0)
  wait(3s)
  expect drawn_lengths(tab) == right_at_0
  expect points_of(tab, ".expected .hem") == shown
}

test "a traveling cut on the round head can be asked for before any passes" {
  (chosen, verdict) = each((130, passed), (110, missed_lift))
  tab = open_free_cut()
  tab.click("Round")
  tab.click("Traveling")
  tab.type("Guide length", "18")
  cut_at(tab, 120)
  tab.click(ask_label)
  expect facts(tab) == ["?", "Traveling", "Square", "Round", "18 cm"]
  expect range_of(tab, "Lift") == ["45", "135", "5"] and tab.value("Lift") == "45"
  expect_dots(tab, :round, [130, 148, 165, 180, 195, 210, 197])
  cut_at(tab, chosen)
  expect heading(tab) == verdict
}

test "controls that were moved since the cut make no difference, and are as they were after Back" {
  tab = open_free_cut()
  tab.click("Flat")
  tab.type("Cutting line", "20")
  tab.type("Guide length", "13")
  cut_at(tab, 100)
  tab.click("Traveling")
  tab.type("Guide length", "20")
  before = tab.screen()
  tab.click(ask_label)
  expect facts(tab) == ["?", "Parallel", "20°, crown longer", "Flat", "13 cm"]
  expect_dots(tab, :flat, [161, 146, 136, 130, 125, 122, 125])
  tab.type("Lift", "15")
  if each(false, true) { tab.click("Cut and drop") }
  tab.click(back_label)
  expect tab.texts(css("[aria-pressed=true]")) == ["Traveling", "Flat"]
  expect tab.texts(css(".slider b")) == ["100°", "Square, locked", "20 cm"]
  expect tab.screen() == before and tab.is_focused(ask_label)
}

test "Undo takes the question back to the cut before, and each asking starts unanswered" {
  tab = open_free_cut()
  for guide_cm in [18, 15] {
    tab.type("Guide length", "{guide_cm}")
    cut_at(tab, 90)
  }

  tab.click(ask_label)
  expect facts(tab)[4] == "15 cm"
  expect_dots(tab, :average, right_at_90)
  cut_at(tab, 90)
  for step in [back_label, "Undo", ask_label] { tab.click(step) }
  expect facts(tab) == ["?", "Parallel", "Square", "Average", "18 cm"]
  expect_dots(tab, :average, [215, 195, 184, 180, 182, 189, 197])
}

test "the lift control starts at least 45° from the picture's, and not always in one place" {
  tab = open_free_cut()
  cut_at(tab, 80)
  var starts = Set<Text>()
  for _ in 0..12 {
    tab.click(ask_label)
    expect tab.value("Lift") is "0" | "135" | "180"
    starts.add(tab.value("Lift"))
    tab.click(back_label)
  }

  expect starts.size > 1
}

test "uncut hair can't be asked for, and a line says why" {
  why = "The hair is uncut, so there's no shape to ask for."
  tab = open_free_cut()
  expect tab.is_disabled(ask_label) and tab.is_visible(why)
  steps = [
    ("Cut and drop", false), ("Fresh hair", true), ("Undo", false), ("Round", true),
    ("Undo", false),
  ]
  for (step, is_uncut) in steps {
    tab.click(step)
    expect tab.is_disabled(ask_label) == is_uncut and tab.is_visible(why) == is_uncut
  }
}

test "a shape in which an earlier cut still shows can't be asked for, and a line says why" {
  why = "An earlier cut still shows, and a question needs a shape that one cut leaves."
  tab = open_free_cut()
  cut_at(tab, 45)
  cut_at(tab, 90)
  expect tab.is_disabled(ask_label) and tab.is_visible(why)
  tab.click("Undo")
  expect not tab.is_visible(why)
  tab.click(ask_label)
  expect_dots(tab, :average, right_at_45)
}

test "a visit to another screen keeps the question and its lift, and a reload forgets it" {
  tab = open_free_cut()
  fresh = tab.screen()
  cut_at(tab, 45)
  tab.click(ask_label)
  tab.type("Lift", "70")
  before = tab.screen()
  for screen in ["Drill", "Progress", "Free cut"] { tab.click(screen) }
  expect tab.screen() == before and tab.value("Lift") == "70"
  tab.reload()
  tab.click("Free cut")
  expect tab.screen() == fresh and heading(tab) == "Try any cut"
}

test "a miss earns no pair, and leaves Progress and an unfinished sketch as they were" {
  tab = open_tab("/")
  tab.click("Place the ends with sliders")
  tab.type("Nape", "150")
  (sketch, stored) = (points_of(tab, ".sketch .hem"), tab.stored(:local, "course"))
  tab.click("Free cut")
  cut_at(tab, 45)
  tab.click(ask_label)
  cut_at(tab, 90)
  expect heading(tab) == missed_lift and facts(tab)[0] == "Yours 90°, picture's 45°"
  expect tab.texts(css(".desk button")) == [back_label, "Replay"]

  tab.click("Progress")
  expect heading(tab) == "Nothing learned yet" and tab.stored(:local, "course") == stored
  tab.click("Drill")
  expect tab.texts(css(".eyebrow")) == ["Exercise 1"]
  expect points_of(tab, ".sketch .hem") == sketch and sketch[6].y == 73.0 + 150.0
  tab.click("Free cut")
  expect heading(tab) == missed_lift and facts(tab)[0] == "Yours 90°, picture's 45°"
}

test "the drill keeps its own lift, even when it asks the very same question" {
  tab = open_at(parallel_at(:choose_lift, 90))
  tab.type("Lift", "70")
  tab.click("Free cut")
  cut_at(tab, 90)
  tab.click(ask_label)
  expect tab.value("Lift") != "70"
  cut_at(tab, 90)
  expect heading(tab) == passed
  tab.click(back_label)
  tab.click("Drill")
  expect heading(tab) == "Which lift leaves this shape?" and tab.value("Lift") == "70"
}

fn signs_of_a_pair(tab: BrowserTab) -> Int {
  tab.count(css(".pair-note, .changed, .earlier, .key-earlier"))
}

test "a pair that the drill is in the middle of doesn't show in the question" {
  tab = open_tab("/")
  place_ends(tab, right_at_45)
  for step in ["Cut and drop", "Practice the lift", "Cut and drop", "Second of the pair"] {
    tab.click(step)
  }

  expect signs_of_a_pair(tab) == 4
  for step in ["Free cut", "Cut and drop", ask_label, "Cut and drop"] {
    tab.click(step)
    expect signs_of_a_pair(tab) == 0
  }
}

test "the primer is closed in a question from Free cut, though the drill's first exercise has it open" {
  tab = open_tab("/")
  expect tab.texts(css(".primer[open] summary")) == ["How to read the picture"]
  tab.click("Free cut")
  cut_at(tab, 90)
  tab.click(ask_label)
  expect tab.texts(css(".primer:not([open]) summary")) == ["How to read the picture"]
}
