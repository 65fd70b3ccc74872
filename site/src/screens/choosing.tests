import test_tabs { css, wait }
import ../driving { cut_at, open_at, point_from_root }
import ../reading { drawn_lengths, drawn_tip, facts, heading, passed, points_of, range_of }
import ../rules/head { Head }
import ../rules/samples { parallel_at, right_at_90, traveling_at }

with test_tabs

test "the pictured shape is the target's, and its lift is kept secret" {
  tab = open_at(parallel_at(:choose_lift, 90))
  expect facts(tab)[0] == "?" and tab.value("Lift") == "45"
  expect points_of(tab, ".target .hem")[6].y == 73.0 + 174.0
  expect points_of(tab, ".photo .strand-6 .body").last()?.y == 73.0 + 174.0
  tab.type("Lift", "180")
  expect points_of(tab, ".target .hem")[6].y == 73.0 + 174.0
}

test "the pictured shape is the target's on any head and line, and stays put as the lift moves" {
  exercise = Exercise {
    task: :choose_lift,
    head: each(Head.flat, Head.round),
    cut: Cut { lift: 60, tilt: each(-30, 30), guide_cm: 13 },
  }

  tab = open_at(exercise)
  pictured = points_of(tab, ".target .hem")
  expect List.filled_by(7, i => points_of(tab, ".photo .strand-{i} .body").last())
    == pictured.map(at => some(at))
  tab.type("Lift", "60")
  expect points_of(tab, ".target .hem") == pictured
  tab.set_frame_rate(4)
  tab.click("Cut and drop")
  wait(3s)
  expect List.filled_by(7, strand => drawn_tip(tab, strand)) == pictured
}

test "hair that's held for a choice of lift is drawn up to the exercise's own line" {
  cut = Cut { lift: 45, tilt: -30, guide_cm: 12 }
  tab = open_at(Exercise { task: :choose_lift, head: :average, cut })
  tab.type("Lift", "90")
  expect drawn_lengths(tab) == [110, 103, 107, 120, 138, 162, 189]
}

test "a press in the picture chooses a lift, and a drag changes it, in the drill and from Free cut" {
  tab = open_at(parallel_at(:choose_lift, 120))
  if each(false, true) {
    tab.click("Free cut")
    tab.type("Lift", "120")
    for step in ["Cut and drop", "Ask for this shape"] { tab.click(step) }
    wait(1s)
  }

  expect heading(tab) == "Which lift leaves this shape?"
  point_from_root(tab, 150.0, 0.0)
  tab.pointer_down()
  expect tab.value("Lift") == "90" and tab.texts(css(".slider b")) == ["90°"]
  point_from_root(tab, 120.0, 120.0)
  expect tab.value("Lift") == "135" and tab.texts(css(".slider b")) == ["135°"]
}

test "the lift slider stops at every lift that a target can have" {
  tab = open_at(parallel_at(:choose_lift, 90))
  expect range_of(tab, "Lift") == ["0", "180", "5"]
}

test "the slider reaches the lift of every target" {
  cut = Cut { lift: each(0, 15, 165, 180), tilt: 30 }
  tab = open_at(Exercise { task: :choose_lift, head: :round, cut })
  cut_at(tab, cut.lift)
  expect heading(tab) == passed
}

test "any lift that lands close enough passes, and the hair is cut at the lift that was chosen" {
  (lift, verdict) = each((80, passed), (100, passed), (75, "Look again at the lift"))
  tab = open_at(parallel_at(:choose_lift, 90))
  tab.type("Lift", "{lift}")
  held = drawn_lengths(tab)
  tab.click("Cut and drop")
  expect heading(tab) == verdict
  expect drawn_lengths(tab) == held and held != right_at_90
}

test "a traveling lift is chosen from 45° to 135°, and passes within 1.5 cm" {
  (lift, verdict, crown) = each(
    (75, "Look again at the lift", "2.4 cm long"),
    (80, passed, "1.5 cm long"),
    (100, passed, "1.5 cm short"),
    (105, "Look again at the lift", "2.4 cm short"),
  )
  tab = open_at(traveling_at(:choose_lift, 90))
  expect range_of(tab, "Lift") == ["45", "135", "5"] and tab.value("Lift") == "45"
  cut_at(tab, lift)
  expect heading(tab) == verdict and tab.texts(css(".offsets b"))[0] == crown
}
