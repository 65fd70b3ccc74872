import test_tabs { BrowserTab, css, open_tab, wait }
import ../driving { cut_at, hand_in, open_at, point_from_root }
import ../reading { drawn_headings, drawn_lengths, drawn_tip, facts, heading, points_of }
import ../rules/cut { Cut }
import ../rules/diagnosis
import ../rules/exercise { Exercise }
import ../rules/samples { parallel_at, right_at_45, right_at_90, traveling_at }

with test_tabs

fn sketched(tab: BrowserTab, ends: [Int]) -> BrowserTab {
  tab.set_frame_rate(4)
  hand_in(tab, ends)
  tab
}

fn says(tab: BrowserTab, words: Str) -> Bool { tab.has_text(css(".brief"), words) }

test "a sketch of 45° for a cut at 90° is named, measured and marked" {
  tab = sketched(open_tab("/"), right_at_45)
  expect says(tab, "most like what you'd get at 45°, but this was held at 90°. More lift")
  expect tab.texts(css(".offsets b")) == [
    "4.7 cm long", "3.6 cm long", "1.9 cm long", "exact", "2.1 cm short", "4.2 cm short",
    "6.3 cm short",
  ]
  expect tab.texts(css(".offsets .out span:first-child"))
    == ["Crown", "Below crown", "Below guide", "Above nape", "Nape"]
  expect tab.attribute(css(".offsets li:last-child .offset"), "x") == "-63"

  expect tab.count(css(".gap")) == 0
  wait(3s)
  expect tab.count(css(".gap")) == 5 and drawn_lengths(tab) == right_at_90
  expect (drawn_tip(tab, 6).y, points_of(tab, ".expected .hem")[6].y)
    == (73.0 + 174.0, 73.0 + 111.0)
}

test "a lift that's too low leaves the crown long, and is told to go higher" {
  tab = open_at(parallel_at(:choose_lift, 90))
  cut_at(tab, 0)
  expect says(tab, "You lifted to 0°, and the picture was cut at 90°. More lift")
  offsets = tab.texts(css(".offsets b"))
  expect (offsets[0], offsets[6]) == ("7.5 cm long", "10.5 cm short")
  expect facts(tab)[0] == "Yours 0°, picture's 90°"
}

test "the Lift box gives both lifts when they differ, whether or not the answer passed" {
  (chosen, shown) =
    each((60, "Yours 60°, picture's 135°"), (130, "Yours 130°, picture's 135°"), (135, "135°"))
  tab = open_at(parallel_at(:choose_lift, 135))
  cut_at(tab, chosen)
  expect facts(tab)[0] == shown
}

test "a near lift is told that it passes, and by how much" {
  tab = open_at(parallel_at(:choose_lift, 90))
  cut_at(tab, 95)
  expect says(tab, "Every end lands within 0.7 cm, so yours passes too.")
}

test "an overlooked tilt is put down to the line" {
  exercise = Exercise { task: :sketch, head: :average, cut: Cut { lift: 90, tilt: -30 } }
  tab = sketched(open_at(exercise), right_at_90)
  expect heading(tab) == "Look again at the line"
  expect says(tab, "with a square line. This line leans in toward the crown")
}

test "a crown that's dropped through the skull is put down to the head" {
  exercise = Exercise { task: :sketch, head: :round, cut: Cut { lift: 90 } }
  tab = sketched(open_at(exercise), [265, 205, 168, 150, 154, 168, 190])
  expect heading(tab) == "Look again at the head" and says(tab, "getting around the skull")
}

test "cut hair keeps its lengths when it's lifted again, and meets the line at its own lift" {
  tab = sketched(open_tab("/"), right_at_45)
  for lift in [15, 90, 135, 180] {
    tab.type("Lift the cut hair again", "{lift}")
    expect drawn_lengths(tab) == right_at_90
    expect tab.count(css(".cutting-line")) == (if lift == 90 { 1 } else { 0 })
  }

  tab.click("Replay")
  expect tab.value("Lift the cut hair again") == "0" and tab.count(css(".gap")) == 0
  wait(3s)
  expect tab.count(css(".gap")) == 5
}

test "a gap is marked from the nearer end to the further one" {
  tab = sketched(open_tab("/"), right_at_90[..6] + [111])
  wait(3s)
  expect tab.attribute(css(".settled > g:first-child"), "stroke-dasharray") == "0 111 1000"
  expect points_of(tab, ".gap").last()?.y == 73.0 + 174.0
}

test "a flat head's outline on the round head is told that this one curves more" {
  cut = Cut { lift: 75 }
  flat_outline = diagnosis.pictured(:round, cut, :other_head(:flat))
  tab = sketched(open_at(Exercise { task: :sketch, head: :round, cut }), flat_outline)
  expect says(tab, "on the flat head. This one curves more")
}

test "someone who asks for less motion gets the fallen hair at once" {
  tab = open_tab("/")
  tab.set_reduced_motion(true)
  tab.click("Cut and drop")
  expect tab.count(css(".gap")) == 6 and drawn_tip(tab, 6).y == 73.0 + 174.0
}

test "a sketch of too much lift is told what less lift does" {
  exercise = parallel_at(:sketch, 45)
  tab = sketched(open_at(exercise), right_at_90)
  expect says(tab, "at 90°, but this was held at 45°. Less lift leaves the crown longer")
}

test "a lift that's too high is told to go lower" {
  tab = open_at(parallel_at(:choose_lift, 45))
  cut_at(tab, 90)
  expect says(tab, "You lifted to 90°, and the picture was cut at 45°. Less lift")
}

test "a tilt that's read backward is told which way this one leans" {
  exercise = Exercise { task: :sketch, head: :average, cut: Cut { lift: 90, tilt: 30 } }
  tab = sketched(open_at(exercise), [140, 133, 137, 150, 168, 192, 197])
  expect says(tab, "tilted the other way. This line leans away from the crown")
}

test "a round head's outline on the flat head is told that this one curves less" {
  cut = Cut { lift: 75 }
  round_outline = diagnosis.pictured(:flat, cut, :other_head(:round))
  tab = sketched(open_at(Exercise { task: :sketch, head: :flat, cut }), round_outline)
  expect says(tab, "on the round head. This one curves less")
}

test "a pass is given the lesson of its own angle, or of its line if that's tilted" {
  (cut, lesson) = each(
    (Cut { lift: 0 }, "With little or no lift"),
    (Cut { lift: 45 }, "A low lift stacks"),
    (Cut { lift: 90 }, "Near level"),
    (Cut { lift: 135 }, "Above level"),
    (Cut { lift: 180 }, "Overhead"),
    (Cut { lift: 90, tilt: -30 }, "This line leans in"),
  )
  tab = open_at(Exercise { task: :choose_lift, head: :average, cut })
  cut_at(tab, cut.lift)
  expect says(tab, "{cut.lift}° is the very lift that made the picture. {lesson}")
}

test "the parallel 90° lesson says that the lengths differ, and why" {
  exercise = Exercise { task: :sketch, head: :round, cut: Cut { lift: 75, guide_cm: 13 } }
  tab = sketched(open_at(exercise), [204, 172, 146, 130, 126, 133, 148])
  expect tab.texts(css(".brief h2 + p")) == [
    "Every end of your sketch is exact. "
      + "Near level, the lengths differ, because the head curves away from the straight line.",
  ]
}

test "the traveling 90° lesson says so when the nape is too short to be cut" {
  (lift, guide_cm, of_nape) =
    each((110, 20, " At 110°, the nape is too short to be cut."), (90, 15, ""))
  tab = open_tab("/")
  for step in ["Free cut", "Traveling"] { tab.click(step) }
  tab.type("Guide length", "{guide_cm}")
  tab.type("Lift", "{lift}")
  for step in ["Cut and drop", "Ask for this shape"] { tab.click(step) }
  cut_at(tab, lift)
  expect tab.texts(css(".brief h2 + p")) == [
    "{lift}° is the very lift that made the picture. "
      + "Near square to the scalp, each strand is cut to about its neighbor's length.{of_nape}",
  ]
}

test "a strand that's exactly 2 cm out isn't marked, and one that's 2.1 cm out is" {
  tab = sketched(open_tab("/"), [205, 144] + right_at_90[2..])
  wait(3s)
  expect tab.texts(css(".offsets .out span:first-child")) == ["Below crown"]
  expect tab.count(css(".gap")) == 1
    and tab.texts(css(".offsets small")) == ["Within 2.0 cm passes"]
}

// At 30° this line leaves the ends level, and at 0° it leaves the crown's well below the nape's.
test "where less lift spreads the ends apart, nobody is told that it stacks them" {
  tab = open_at(Exercise { task: :choose_lift, head: :flat, cut: Cut { lift: 0, tilt: 30 } })
  cut_at(tab, 35)
  expect says(tab, "Less lift leaves the crown longer and the nape shorter, so the layers spread")
}

test "a nape that's out of the scissors' reach at both lifts isn't said to get longer" {
  tab = open_at(parallel_at(:choose_lift, 180))
  cut_at(tab, 135)
  expect tab.texts(css(".offsets b"))[6] == "exact"
  expect says(tab, "More lift leaves the crown shorter and the nape the same")
}

test "hair that was cut traveling is lifted again as it was held, and can be dropped again" {
  tab = open_at(traveling_at(:sketch, 45))
  held = drawn_headings(tab)
  _ = sketched(tab, [150; 7])
  expect tab.texts(css(".slider b")) == ["Dropped"]
  wait(3s)
  dropped = drawn_headings(tab)

  for lift in [45, 90, 135] {
    tab.type("Lift the cut hair again", "{lift}")
    expect drawn_headings(tab) == held.map(heading => heading + lift - 45)
    expect drawn_lengths(tab) == [213, 192, 171, 150, 129, 109, 90]
    expect tab.count(css(".cutting-line")) == (if lift == 45 { 7 } else { 0 })
    expect tab.texts(css(".reading")) == ["{lift}°"]
  }

  tab.type("Lift the cut hair again", "40")
  expect drawn_headings(tab) == dropped and dropped != held
  expect tab.texts(css(".slider b")) == ["Dropped"] and tab.count(css(".reading")) == 0
}

test "a press in the picture lifts the cut hair again, and the line shows only at the lift handed in" {
  tab = open_at(parallel_at(:choose_lift, 120))
  tab.set_frame_rate(4)
  cut_at(tab, 135)
  wait(1s)
  for (above, lift, lines) in [(-120.0, 45, 0), (120.0, 135, 1)] {
    point_from_root(tab, 120.0, above)
    tab.pointer_down()
    tab.pointer_up()
    expect tab.value("Lift the cut hair again") == "{lift}"
    expect tab.texts(css(".slider b")) == ["{lift}°"] and tab.count(css(".cutting-line")) == lines
  }
}
