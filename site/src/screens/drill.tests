import test_tabs { css, open_tab, wait }
import ../driving { hand_in, open_at, place_ends }
import ../reading { heading, parse_points, points_of }
import ../rules/cut { Cut }
import ../rules/exercise { Exercise }
import ../rules/head { Head }
import ../rules/samples { right_at_45, right_at_90 }

with test_tabs

test "a miss is still a miss after a reload, and in another tab" {
  tab = open_tab("/")
  other = open_tab("/")
  place_ends(other, right_at_90)
  hand_in(tab, right_at_45)
  tab.reload()
  expect heading(tab) == "Look again at the lift" and heading(other) == "Look again at the lift"
  other.click("Practice the lift")
  expect heading(tab) == "Where will it fall?" and other.is_disabled("Clear sketch")
}

test "the drill goes on when nothing can be saved" {
  tab = open_tab("/")
  tab.set_storage_full(true)
  hand_in(tab, right_at_90)
  tab.click("Next exercise")
  expect heading(tab) == "Which lift leaves this shape?"
}

test "the skull that's drawn is the one that the strands grow from" {
  (head, back) = each((Head.flat, 74.0), (Head.average, 92.0), (Head.round, 114.0))
  tab = open_at(Exercise { task: :sketch, head, cut: Cut { lift: 90 } })
  outline = tab.attribute(css(".stage .mannequin > .pinned"), "d") else panic("no skull")
  skull = parse_points(outline.cut('L').1?.cut_text(" C").0 else panic("no curve"))
  expect (skull.map(at => at.x).max() else 0.0).is_near(back, 0.5)
  expect points_of(tab, ".stage .lock.strand-3 .body")[0].x.is_near(back, 0.5)
}

test "the primer is open for the first exercise only" {
  tab = open_tab("/")
  expect tab.is_visible("The middle strand, which the cut's length is measured along.")
  tab.click("Cut and drop")
  wait(1s)
  tab.click("Practice the lift")
  expect heading(tab) == "Where will it fall?"
  expect not tab.is_visible("The middle strand, which the cut's length is measured along.")
}
