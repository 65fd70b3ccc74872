import random { Rng }
import test_tabs { BrowserTab, css, open_tab }
import ../driving { draw, hand_in, open_at, open_phone, open_small_phone, place_ends, reopen_at }
import ../picture/outline { tips }
import ../reading { drawn_lengths, facts, heading, passed, points_of, range_of, sketched_lengths }
import ../rules/cut { Cut }
import ../rules/hair { Ends }
import ../rules/head { Head }
import ../rules/path { gravity }
import ../rules/plane { Point, point }
import ../rules/samples { parallel_at, right_at_0, right_at_90, traveling_at }

with test_tabs

fn sketch_heights(tab: BrowserTab) -> List<Int> {
  points_of(tab, ".sketch .hem").map(at => at.y.round().to_int_clamped())
}

fn is_level(heights: [Int], at: Int) -> Bool { heights.all(y => (y - at).abs() <= 1) }

test "the first exercise shows its cut, and starts the sketch as a level line" {
  tab = open_tab("/")
  expect heading(tab) == "Where will it fall?"
  expect facts(tab) == ["90°", "Parallel", "Square", "Average", "15 cm"]
  expect drawn_lengths(tab) == right_at_90
  expect is_level(sketch_heights(tab), 142) and tab.is_disabled("Clear sketch")
}

test "the lanes run down to the uncut hem, and each offcut starts at the line" {
  tab = open_tab("/")
  for strand, length in right_at_90 {
    lane = points_of(tab, ".pad :nth-child({strand + 1} of .lane)")
    expect lane[lane.size - 1].y.is_near(270.0, 0.5)
    expect tab.attribute(css(".offcut.strand-{strand}"), "stroke-dasharray") == "0 {length} 1000"
  }
}

test "a cut that does fall level passes with the sketch untouched" {
  tab = open_at(Exercise { task: :sketch, head: :average, cut: Cut { lift: 15, tilt: 15 } })

  tab.click("Cut and drop")
  expect heading(tab) == passed
}

test "a sketch that's just over 2 cm out on one strand misses" {
  (crown, verdict) = each((205, passed), (206, "Not quite"))
  tab = open_tab("/")
  hand_in(tab, [crown] + right_at_90[1..])
  expect heading(tab) == verdict and tab.is_focused(css("h2"))
}

// This cut leaves the shortest crown of any, and a nape that the scissors never reach.
test "the sliders reach both the shortest end and an uncut one" {
  cut = Cut { lift: 180, tilt: -30, guide_cm: 12 }
  tab = open_at(Exercise { task: :sketch, head: :round, cut })
  ends = drawn_lengths(tab)
  expect (ends[0], ends[6]) == (8, 197)
  place_ends(tab, ends)
  expect range_of(tab, "Nape") == ["5", "197", "1"]
  tab.click("Cut and drop")
  expect tab.texts(css(".offsets b")) == List.filled(7, "exact")
}

test "a traveling sketch names its hold, marks each strand's cut, and passes at the guide's length" {
  tab = open_at(traveling_at(:sketch, 90))
  expect facts(tab) == ["90°", "Traveling", "Square", "Average", "15 cm"]
  expect tab.has_text(css(".brief"), "on the red marks") and tab.count(css(".cutting-line")) == 7
  expect tab.has_text(css(".primer"), "Parallel holds")
    and tab.has_text(css(".primer"), "Traveling cuts")
  hand_in(tab, [150; 7])
  expect tab.texts(css(".offsets b")) == List.filled(7, "exact")
}

type Start = on_nape | on_crown | outside_crown

fn line_through(head: Head, ends: Ends, start: Start) -> List<Point> {
  points = tips(head, ends, gravity)
  match start {
    :on_nape => points.reversed()
    :on_crown => points
    :outside_crown => [points[0] + point(15.0, 0.0)] + points
  }
}

test "a line that's drawn along the true ends passes" {
  tab = open_tab("/")
  draw(
    tab,
    [
      point(50.0, 250.0), point(68.0, 247.0), point(83.0, 209.0), point(93.0, 175.0),
      point(116.0, 113.0), point(130.0, 88.0), point(150.0, 62.0),
    ],
    false,
  )
  tab.click("Cut and drop")
  expect heading(tab) == passed
}

test "a finger's line through the true ends passes, though it begins by a dot" {
  (head, cut, ends, start): (Head, Cut, Ends, Start) = each(
    (:round, Cut { lift: 45, hold: :traveling }, [220, 195, 172, 150, 129, 107, 85], :on_nape),
    (:average, Cut { lift: 30 }, [241, 207, 177, 150, 126, 106, 93], :on_crown),
    (:average, Cut { lift: 60, tilt: 30 }, [250, 215, 181, 150, 122, 99, 85], :outside_crown),
  )
  tab = reopen_at(open_phone(), Exercise { task: :sketch, head, cut })
  draw(tab, line_through(head, ends, start), true)
  tab.click("Cut and drop")
  expect heading(tab) == passed
}

test "a mouse's line through the true ends passes, though it begins by a dot" {
  cut = Cut { lift: 30, tilt: 30, guide_cm: 13 }
  tab = open_at(Exercise { task: :sketch, head: :flat, cut })
  draw(tab, line_through(:flat, [226, 195, 163, 130, 97, 65, 39], :on_crown), false)
  tab.click("Cut and drop")
  expect heading(tab) == passed
}

test "a line passes that first drags the crown's dot up to its true end" {
  tab = open_tab("/")
  dot = tips(:average, right_at_0, gravity)[0]
  draw(tab, [dot] + line_through(:average, right_at_90, :on_crown), false)
  tab.click("Cut and drop")
  expect heading(tab) == passed
}

test "dragging one dot moves only that end, and Clear puts it back" {
  tab = open_tab("/")
  before = sketch_heights(tab)
  draw(tab, [point(68.0, 142.0), point(100.0, 230.0)], false)
  expect sketch_heights(tab) == before[..6] + [230]
  tab.click("Clear sketch")
  expect sketch_heights(tab) == before and tab.is_disabled("Clear sketch")
}

test "a dot that's dragged over the next two strands is still all that moves" {
  by_finger = each(false, true)
  tab = if by_finger { open_phone() } else { open_tab("/") }
  draw(tab, [point(68.0, 142.0), point(96.0, 190.0), point(68.0, 230.0)], by_finger)
  expect sketched_lengths(tab) == right_at_0[..6] + [157]
}

test "a fingertip picks up an end that it only lands near" {
  tab = open_small_phone()
  tab.finger_down(css(".stage"), 56.0, 148.0)
  tab.finger_move(css(".stage"), 56.0, 240.0)
  tab.finger_up()
  expect points_of(tab, ".sketch .hem")[6].y.is_near(240.0, 2.0)
}

test "a second finger is ignored, and an interrupted stroke is taken back" {
  tab = open_tab("/")
  tab.finger_down(css(".stage"), 30.0, 220.0)
  tab.finger_down(css(".stage"), 180.0, 100.0, finger: 2)
  tab.finger_move(css(".stage"), 40.0, 100.0, finger: 2)
  tab.finger_move(css(".stage"), 75.0, 220.0)
  expect sketch_heights(tab)[6] == 220 and is_level(sketch_heights(tab)[..5], 142)
  tab.cancel_touch()
  expect is_level(sketch_heights(tab), 142) and tab.is_disabled("Clear sketch")
}

test "a stroke that's left behind on another screen leaves no pencil line" {
  tab = open_tab("/")
  tab.point_at(css(".stage"), 200.0, 200.0)
  tab.pointer_down()
  tab.point_at(css(".stage"), 250.0, 200.0)
  expect tab.attribute(css(".trace"), "points") != ""
  tab.press_in("Drill", "right")
  tab.pointer_up()
  tab.click("Drill")
  expect tab.attribute(css(".trace"), "points") == ""
}

test "a half-made sketch outlasts a visit to Free cut, but not its exercise" {
  tab = open_at(parallel_at(:sketch, 90))
  place_ends(tab, [260, 219, 183, 150, 120, 92, 69 + 50])
  tab.click("Free cut")
  tab.click("Drill")
  expect sketch_heights(tab)[6] == 192
  tab.click("Cut and drop")
  tab.click("Practice the lift")
  expect tab.texts(css(".eyebrow"))[0].starts_with("Exercise 2") and tab.is_disabled("Clear sketch")
}

test "a half-made sketch is dropped when another tab brings another exercise or number" {
  tab = open_tab("/")
  place_ends(tab, right_at_90)
  expect not tab.is_disabled("Clear sketch")
  tab.store(
    :local,
    "course",
    each(
      `{"number": 2}`,
      `{"step": {"single": {"task": "sketch", "head": "flat", "cut": {"lift": 90}}}}`,
    ),
  )
  expect tab.is_disabled("Clear sketch")
}

test "on a phone, Undo brings back a finished sketch that a swipe has spoiled" {
  tab = open_phone()
  expect sketched_lengths(tab) == right_at_0 and tab.is_disabled("Undo")
  expect not tab.overflows_horizontally(css("html"))
  place_ends(tab, right_at_90)
  draw(tab, [point(127.5, 10.0), point(127.5, -200.0)], true)
  expect sketched_lengths(tab)[0] < 120
  tab.tap("Undo")
  expect sketched_lengths(tab) == right_at_90
  tab.tap("Cut and drop")
  expect heading(tab) == passed

  // Some choices of lift come before the next sketch.
  tab.click("Next exercise")
  while heading(tab) != "Where will it fall?" { tab.click(css(".desk .primary")) }
  expect tab.is_disabled("Undo")
}

test "Undo takes back Clear sketch and each slider's run, and outlasts a visit to Free cut" {
  tab = open_tab("/")
  tab.click("Place the ends with sliders")
  for length in [250, 220, 200] { tab.type("Crown", "{length}") }
  tab.type("Nape", "100")
  draw(tab, [point(300.0, -200.0)], false)
  for step in ["Clear sketch", "Free cut", "Drill", "Place the ends with sliders"] {
    tab.click(step)
  }

  for (crown, nape) in [(200, 100), (200, 69), (260, 69)] {
    tab.click("Undo")
    expect sketched_lengths(tab) == [crown] + right_at_0[1..6] + [nape]
    expect (tab.value("Crown"), tab.value("Nape")) == ("{crown}", "{nape}")
  }

  expect tab.is_disabled("Undo")
}

test "a sketch's Undo is separate from Free cut's" {
  tab = open_tab("/")
  place_ends(tab, right_at_90)
  tab.click("Free cut")
  expect tab.is_disabled("Undo")
  for step in ["Cut and drop", "Undo", "Cut and drop", "Drill", "Undo"] { tab.click(step) }
  expect sketched_lengths(tab) == right_at_90[..6] + [69]
  tab.click("Free cut")
  expect tab.texts(css(".lengths b"))[0] == "18.5 cm" and tab.is_enabled("Undo")
}

type Move =
  | stroke
  | drag_dot
  | tap
  | tap_away
  | interrupted_stroke
  | slide_crown
  | slide_nape
  | clear
  | visit
  | undo

fn make(move: Move, tab: BrowserTab, edit rng: Rng) {
  y = F64(rng.between(100, 260))
  match move {
    :stroke => draw(tab, [point(30.0, y), point(110.0, y)], false)
    :drag_dot => draw(tab, [points_of(tab, ".sketch .hem")[5], point(83.0, y)], false)
    :tap => draw(tab, [point(116.0, y)], false)
    :tap_away => draw(tab, [point(300.0, y)], false)
    :interrupted_stroke => {
      tab.finger_down(css(".stage"), 30.0, y)
      tab.finger_move(css(".stage"), 180.0, y)
      tab.cancel_touch()
    }

    // With only two places each, a slider often comes back to where its run began.
    :slide_crown => tab.type("Crown", "{[260, 200][rng.below(2)]}")
    :slide_nape => tab.type("Nape", "{[69, 100][rng.below(2)]}")
    :clear => if tab.is_enabled("Clear sketch") { tab.click("Clear sketch") }
    :visit => for step in ["Progress", "Drill", "Place the ends with sliders"] { tab.click(step) }
    :undo => if tab.is_enabled("Undo") { tab.click("Undo") }
  }
}

test "whatever is done to a sketch, Undo goes back through each one that the page showed" {
  set_time_limit(120s)
  var rng = random.new(each(0..4))
  tab = open_tab("/")
  tab.click("Place the ends with sliders")

  // The sketch after each step, and the slider that made the last one, if it's still running.
  var shown: List<List<Int>> = [sketched_lengths(tab)], run: Move? = none
  for _ in 0..40 {
    move = Move.all[rng.below(Move.all.size)]
    make(move, tab, edit rng)
    now = sketched_lengths(tab)
    if move == :undo {
      shown.truncate(max(shown.size - 1, 1))
      run = none
    } else if now != shown.last() {
      if run == move { _ = shown.pop() }
      is_step = now != shown.last()
      if is_step { shown.push(now) }
      run = if is_step and move is :slide_crown | :slide_nape { move } else { none }
    }

    expect now == shown.last() and tab.is_disabled("Undo") == (shown.size == 1)
  }

  for earlier in reverse shown[..shown.size - 1] {
    tab.click("Undo")
    expect sketched_lengths(tab) == earlier
  }

  expect tab.is_disabled("Undo")
}
