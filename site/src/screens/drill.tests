import test_tabs { BrowserTab, css, open_tab, wait }
import ../driving { cut_at, draw, hand_in, open_at, place_ends, point_from_root }
import ../reading {
  drawn_lengths, drawn_tip, facts, heading, parse_points, passed, points_of, range_of,
}
import ../rules/cut { Cut }
import ../rules/exercise { Exercise }
import ../rules/head { Head }
import ../rules/plane { point }
import ../rules/samples { parallel_at, right_at_45, right_at_90, traveling_at }

with test_tabs

fn sketch_heights(tab: BrowserTab) -> List<Int> {
  points_of(tab, ".sketch .hem").map(at => at.y.round().to_int_clamped())
}

fn is_level(heights: [Int], at: Int) -> Bool { heights.all(y => (y - at).abs() <= 1) }

test "the first exercise shows its cut, and starts the sketch as a level line" {
  tab = open_tab("/")
  expect heading(tab) == "Where will it fall?"
  expect facts(tab) == ["90°", "Parallel", "Square", "Average", "15 cm"]
  expect drawn_lengths(tab) == right_at_90
  expect is_level(sketch_heights(tab), 142) and tab.is_disabled("Clear sketch")
}

test "a line that's drawn along the true ends passes" {
  tab = open_tab("/")
  draw(
    tab,
    [
      point(50.0, 250.0), point(68.0, 247.0), point(83.0, 209.0), point(93.0, 175.0),
      point(116.0, 113.0), point(130.0, 88.0), point(150.0, 62.0),
    ],
    false,
  )
  tab.click("Cut and drop")
  expect heading(tab) == passed
}

test "a cut that does fall level passes with the sketch untouched" {
  tab = open_at(Exercise { task: :sketch, head: :average, cut: Cut { lift: 15, tilt: 15 } })

  tab.click("Cut and drop")
  expect heading(tab) == passed
}

test "dragging one dot moves only that end, and Clear puts it back" {
  tab = open_tab("/")
  before = sketch_heights(tab)
  draw(tab, [point(68.0, 142.0), point(100.0, 230.0)], false)
  expect sketch_heights(tab) == before[..6] + [230]
  tab.click("Clear sketch")
  expect sketch_heights(tab) == before and tab.is_disabled("Clear sketch")
}

test "a second finger is ignored, and an interrupted stroke is taken back" {
  tab = open_tab("/")
  tab.finger_down(css(".stage"), 30.0, 220.0)
  tab.finger_down(css(".stage"), 180.0, 100.0, finger: 2)
  tab.finger_move(css(".stage"), 40.0, 100.0, finger: 2)
  tab.finger_move(css(".stage"), 75.0, 220.0)
  expect sketch_heights(tab)[6] == 220 and is_level(sketch_heights(tab)[..5], 142)
  tab.cancel_touch()
  expect is_level(sketch_heights(tab), 142) and tab.is_disabled("Clear sketch")
}

test "a sketch that's just over 2 cm out on one strand misses" {
  (crown, verdict) = each((205, passed), (206, "Not quite"))
  tab = open_tab("/")
  hand_in(tab, [crown] + right_at_90[1..])
  expect heading(tab) == verdict and tab.is_focused(css("h2"))
}

test "a half-made sketch outlasts a visit to the free cut, but not its exercise" {
  tab = open_at(parallel_at(:sketch, 90))
  place_ends(tab, [260, 219, 183, 150, 120, 92, 69 + 50])
  tab.click("Free cut")
  tab.click("Drill")
  expect sketch_heights(tab)[6] == 192
  tab.click("Cut and drop")
  tab.click("Practice the lift")
  expect tab.texts(css(".eyebrow"))[0].starts_with("Exercise 2") and tab.is_disabled("Clear sketch")
}

test "the pictured shape is the target's, and its lift is kept secret" {
  tab = open_at(parallel_at(:choose_lift, 90))
  expect facts(tab)[0] == "?" and tab.value("Lift") == "45"
  expect points_of(tab, ".target .hem")[6].y == 73.0 + 174.0
  expect points_of(tab, ".photo .strand-6 .body").last()?.y == 73.0 + 174.0
  tab.type("Lift", "180")
  expect points_of(tab, ".target .hem")[6].y == 73.0 + 174.0
}

test "any lift that lands close enough passes, and the hair is cut at the lift that was chosen" {
  (lift, verdict) = each((80, passed), (100, passed), (75, "Look again at the lift"))
  tab = open_at(parallel_at(:choose_lift, 90))
  tab.type("Lift", "{lift}")
  held = drawn_lengths(tab)
  tab.click("Cut and drop")
  expect heading(tab) == verdict
  expect drawn_lengths(tab) == held and held != right_at_90
}

test "the slider reaches the lift of every target" {
  cut = Cut { lift: each(0, 15, 165, 180), tilt: 30 }
  tab = open_at(Exercise { task: :choose_lift, head: :round, cut })
  cut_at(tab, cut.lift)
  expect heading(tab) == passed
}

test "a miss is still a miss after a reload, and in another tab" {
  tab = open_tab("/")
  other = open_tab("/")
  place_ends(other, right_at_90)
  hand_in(tab, right_at_45)
  tab.reload()
  expect heading(tab) == "Look again at the lift" and heading(other) == "Look again at the lift"
  other.click("Practice the lift")
  expect heading(tab) == "Where will it fall?" and other.is_disabled("Clear sketch")
}

test "the drill goes on when nothing can be saved" {
  tab = open_tab("/")
  tab.set_storage_full(true)
  hand_in(tab, right_at_90)
  tab.click("Next exercise")
  expect heading(tab) == "Which lift leaves this shape?"
}

test "a damaged save starts the drill afresh" {
  tab = open_tab("/")
  tab.store(
    :local,
    "course",
    `{"step": {"single": {"task": "sketch", "head": "flat", "cut": {"lift": 7}}}}`,
  )
  tab.reload()
  expect facts(tab) == ["90°", "Parallel", "Square", "Average", "15 cm"]
}

test "the lanes run down to the uncut hem, and each offcut starts at the line" {
  tab = open_tab("/")
  for strand, length in right_at_90 {
    lane = points_of(tab, ".pad :nth-child({strand + 1} of .lane)")
    expect lane[lane.size - 1].y.is_near(270.0, 0.5)
    expect tab.attribute(css(".offcut.strand-{strand}"), "stroke-dasharray") == "0 {length} 1000"
  }
}

test "the skull that's drawn is the one that the strands grow from" {
  (head, back) = each((Head.flat, 74.0), (Head.average, 92.0), (Head.round, 114.0))
  tab = open_at(Exercise { task: :sketch, head, cut: Cut { lift: 90 } })
  outline = tab.attribute(css(".stage .mannequin > .pinned"), "d") else panic("no skull")
  skull = parse_points(outline.cut('L').1?.cut_text(" C").0 else panic("no curve"))
  expect (skull.map(at => at.x).max() else 0.0).is_near(back, 0.5)
  expect points_of(tab, ".stage .lock.strand-3 .body")[0].x.is_near(back, 0.5)
}

test "the lift slider stops at every lift that a target can have" {
  tab = open_at(parallel_at(:choose_lift, 90))
  expect range_of(tab, "Lift") == ["0", "180", "5"]
}

// This cut leaves the shortest crown of any, and a nape that the scissors never reach.
test "the sliders reach both the shortest end and an uncut one" {
  cut = Cut { lift: 180, tilt: -30, guide_cm: 12 }
  tab = open_at(Exercise { task: :sketch, head: :round, cut })
  ends = drawn_lengths(tab)
  expect (ends[0], ends[6]) == (8, 197)
  place_ends(tab, ends)
  expect range_of(tab, "Nape") == ["5", "197", "1"]
  tab.click("Cut and drop")
  expect tab.texts(css(".offsets b")) == List.filled(7, "exact")
}

test "the pictured shape is the target's on any head and line, and stays put as the lift moves" {
  exercise = Exercise {
    task: :choose_lift,
    head: each(Head.flat, Head.round),
    cut: Cut { lift: 60, tilt: each(-30, 30), guide_cm: 13 },
  }

  tab = open_at(exercise)
  pictured = points_of(tab, ".target .hem")
  expect List.filled_by(7, i => points_of(tab, ".photo .strand-{i} .body").last())
    == pictured.map(at => some(at))
  tab.type("Lift", "60")
  expect points_of(tab, ".target .hem") == pictured
  tab.set_frame_rate(4)
  tab.click("Cut and drop")
  wait(3s)
  expect List.filled_by(7, strand => drawn_tip(tab, strand)) == pictured
}

test "hair that's held for a choice of lift is drawn up to the exercise's own line" {
  cut = Cut { lift: 45, tilt: -30, guide_cm: 12 }
  tab = open_at(Exercise { task: :choose_lift, head: :average, cut })
  tab.type("Lift", "90")
  expect drawn_lengths(tab) == [110, 103, 107, 120, 138, 162, 189]
}

test "a half-made sketch is dropped when another tab brings another exercise or number" {
  tab = open_tab("/")
  place_ends(tab, right_at_90)
  expect not tab.is_disabled("Clear sketch")
  tab.store(
    :local,
    "course",
    each(
      `{"number": 2}`,
      `{"step": {"single": {"task": "sketch", "head": "flat", "cut": {"lift": 90}}}}`,
    ),
  )
  expect tab.is_disabled("Clear sketch")
}

test "a traveling sketch names its hold, marks each strand's cut, and passes at the guide's length" {
  tab = open_at(traveling_at(:sketch, 90))
  expect facts(tab) == ["90°", "Traveling", "Square", "Average", "15 cm"]
  expect tab.has_text(css(".brief"), "on the red marks") and tab.count(css(".cutting-line")) == 7
  expect tab.has_text(css(".primer"), "Parallel holds")
    and tab.has_text(css(".primer"), "Traveling cuts")
  hand_in(tab, [150; 7])
  expect tab.texts(css(".offsets b")) == List.filled(7, "exact")
}

test "a traveling lift is chosen from 45° to 135°, and passes within 1.5 cm" {
  (lift, verdict, crown) = each(
    (75, "Look again at the lift", "2.4 cm long"),
    (80, passed, "1.5 cm long"),
    (100, passed, "1.5 cm short"),
    (105, "Look again at the lift", "2.4 cm short"),
  )
  tab = open_at(traveling_at(:choose_lift, 90))
  expect range_of(tab, "Lift") == ["45", "135", "5"] and tab.value("Lift") == "45"
  cut_at(tab, lift)
  expect heading(tab) == verdict and tab.texts(css(".offsets b"))[0] == crown
}

test "a press in the picture chooses a lift, and a drag changes it, in the drill and from Free cut" {
  tab = open_at(parallel_at(:choose_lift, 120))
  if each(false, true) {
    tab.click("Free cut")
    tab.type("Lift", "120")
    for step in ["Cut and drop", "Ask for this shape"] { tab.click(step) }
    wait(1s)
  }

  expect heading(tab) == "Which lift leaves this shape?"
  point_from_root(tab, 150.0, 0.0)
  tab.pointer_down()
  expect tab.value("Lift") == "90" and tab.texts(css(".slider b")) == ["90°"]
  point_from_root(tab, 120.0, 120.0)
  expect tab.value("Lift") == "135" and tab.texts(css(".slider b")) == ["135°"]
}
