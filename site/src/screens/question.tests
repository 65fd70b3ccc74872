import test_tabs { BrowserTab, css, open_tab }
import ../picture/outline { tips }
import ../reading { draw, heading, open_at, open_touch_screen, reopen_at, sketched_lengths }
import ../rules/hair { Ends }
import ../rules/head { Head }
import ../rules/path { gravity }
import ../rules/plane { point }

with test_tabs

const passed = "That's where it falls"

// The first exercise's sketch as it starts, and its answer.
const level: Ends = [260, 219, 183, 150, 120, 92, 69]
const right_at_90: Ends = [185, 165, 154, 150, 152, 159, 174]

fn open_phone() -> BrowserTab { open_touch_screen(390, 844) }

type Start = on_nape | on_crown | outside_crown

fn line_through(head: Head, ends: Ends, start: Start) -> List<Point> {
  points = tips(head, ends, gravity)
  match start {
    :on_nape => points.reversed()
    :on_crown => points
    :outside_crown => [points[0] + point(15.0, 0.0)] + points
  }
}

test "a finger's line through the true ends passes, though it begins by a dot" {
  (head, cut, ends, start): (Head, Cut, Ends, Start) = each(
    (:round, Cut { lift: 45, hold: :traveling }, [220, 195, 172, 150, 129, 107, 85], :on_nape),
    (:average, Cut { lift: 30 }, [241, 207, 177, 150, 126, 106, 93], :on_crown),
    (:average, Cut { lift: 60, tilt: 30 }, [250, 215, 181, 150, 122, 99, 85], :outside_crown),
  )
  tab = reopen_at(open_phone(), Exercise { task: :sketch, head, cut })
  draw(tab, line_through(head, ends, start), true)
  tab.click("Cut and drop")
  expect heading(tab) == passed
}

test "so does a mouse's" {
  cut = Cut { lift: 30, tilt: 30, guide_cm: 13 }
  tab = open_at(Exercise { task: :sketch, head: :flat, cut })
  draw(tab, line_through(:flat, [226, 195, 163, 130, 97, 65, 39], :on_crown), false)
  tab.click("Cut and drop")
  expect heading(tab) == passed
}

test "so does one that first slides the crown's dot up to its true end" {
  tab = open_tab("/")
  dot = tips(:average, level, gravity)[0]
  draw(tab, [dot] + line_through(:average, right_at_90, :on_crown), false)
  tab.click("Cut and drop")
  expect heading(tab) == passed
}

test "a dot that's dragged over the next two strands is still all that moves" {
  by_finger = each(false, true)
  tab = if by_finger { open_phone() } else { open_tab("/") }
  draw(tab, [point(68.0, 142.0), point(96.0, 190.0), point(68.0, 230.0)], by_finger)
  expect sketched_lengths(tab) == level[..6] + [157]
}
