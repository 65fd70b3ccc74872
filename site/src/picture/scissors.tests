import test_tabs { css, wait }
import ../driving { open_free_cut }
import ../reading { drawn_tip, placed_at, points_of }
import ../rules/every_cut { parallel_sketches, traveling_sketches }

fn turned(at: Point, degrees: F64) -> Point {
  at.rotate(point(degrees.to_radians().cos(), degrees.to_radians().sin()))
}

// Points on the blades and around the rings, shut and wide open, by the numbers in `Blade`.
fn metal() -> List<Point> {
  ring = List.filled_by(12, i => point(-20.0, -4.0) + turned(point(6.8, 0.0), F64(30 * i)))
  half = [point(27.0, 0.0), point(11.0, 3.5), point(-2.0, 3.0)] + ring
  one_side = [3.0, 19.0].flat_map(angle => half.map(at => turned(at, angle) - point(14.0, 0.0)))
  one_side + one_side.map(at => point(at.x, -at.y))
}

// The skull, the bun, its pin and the neck, by the numbers that they're drawn with.
fn is_on_head(head: Head, at: Point) -> Bool {
  in_bun = turned(at - point(-16.0, -117.0), 8.0)
  (at.x / head.depth).abs().pow(head.squareness) + (at.y / 102.0).abs().pow(head.squareness) < 1.0
    or in_bun.over(point(30.0, 23.0)).length() < 1.0
    or (-48.0 < in_bun.x < 44.0 and (in_bun.y + 4.5 + in_bun.x * 24.0 / 88.0).abs() < 3.0)
    or (at.y > 88.0 and at.x < 52.0)
}

test "on every parallel cut, the scissors stay clear of the head, and still reach both ends of the section" {
  set_time_limit(120s)
  (head, parts) = (each(Head.flat, Head.average, Head.round), metal())
  for exercise in parallel_sketches(head, each(12..=20)) {
    track = track_along(head, line_span(head, exercise.cut))
    (ahead, aside) = (direction(track.heading()), direction(track.heading() + 90.0))
    for step in 0..=8 {
      at = track.at(F64(step) / 8.0)
      expect not parts.any(part => is_on_head(head, at + ahead * part.x + aside * part.y))
    }

    // The points are 11.5 mm ahead of where the scissors are placed, at the least.
    order = visits(head, exercise.cut)
    expect (crossing(head, exercise.cut, order[0]) - track.from).dot(ahead) > 11.5
    expect (crossing(head, exercise.cut, order[6]) - track.to).dot(ahead) < 11.5
  }
}

test "on every traveling cut, the scissors cross each end, clear of the head and in the frame" {
  (head, parts) = (each(Head.flat, Head.average, Head.round), metal())
  for exercise in traveling_sketches(head, each(12..=20)) {
    cut = exercise.cut
    tracks = lines_of(head, cut).map(line => track_along(head, line))
    for turn, strand in visits(head, cut) {
      end = path.lay(head, strand, traveling.length(head, cut, strand), cut.pull()).tip()
      expect tracks.size == 7 and (pose_at(tracks, (F64(turn) + 0.5) / 7.0).0 - end).length() < 8.0
    }

    for step in 0..=28 {
      (at, heading) = pose_at(tracks, F64(step) / 28.0)
      placed =
        parts.map(part => at + direction(heading) * part.x + direction(heading + 90.0) * part.y)
      expect placed.all(it => not is_on_head(head, it) and it.x < 380.0 and -268.0 < it.y < 288.0)
    }
  }
}

// From 130°, the shortest cuts bring the handles up against the pin in the bun.
test "the scissors start at the crown, unless a high lift leaves them no room there" {
  head = each(Head.flat, Head.average, Head.round)
  for exercise in parallel_sketches(head, 12).filter(it => it.cut.lift <= 125) {
    expect visits(head, exercise.cut) == [0, 1, 2, 3, 4, 5, 6]
  }

  expect visits(head, Cut { lift: 180, tilt: -30 }) == [6, 5, 4, 3, 2, 1, 0]
}

test "at 180°, crown shorter, the page cuts from the nape's side, and ends at the crown"
    with test_tabs {
  tab = open_free_cut()
  tab.type("Lift", "180")
  tab.type("Cutting line", "-30")
  expect placed_at(tab, ".scissors").x > drawn_tip(tab, 6).x
  tab.set_frame_rate(20)
  tab.click("Cut and drop")
  wait(850ms)
  expect (placed_at(tab, ".scissors") - drawn_tip(tab, 0)).length() < 23.0
}

// Whether some of the metal comes within 4 mm of a mark, which is 2.2 mm thick.
fn touch_mark(parts: [Point], mark: Span) -> Bool {
  along = List.filled_by(31, step => mark.at(F64(step) / 30.0))
  parts.any(part => along.any(at => (part - at).length() < 4.0))
}

test "on every traveling cut, the scissors wait in the frame, clear of marks, reading and head" {
  head = each(Head.flat, Head.average, Head.round)
  for exercise in traveling_sketches(head, each(12..=20)) {
    marks = lines_of(head, exercise.cut)
    (at, heading) = rest_by(marks[0])
    parts = metal().map(part => at + turned(part, 90.0 - heading))
    reading = head.root(guide) + direction(head.baseline(guide) + F64(exercise.cut.lift)) * 236.0
    expect not marks.any(mark => touch_mark(parts, mark))
    expect parts.all(it => (it - reading).length() > 19.0)
    expect parts.all(it => not is_on_head(head, it) and it.x < 380.0 and -268.0 < it.y < 288.0)
  }
}

test "held traveling at 90°, the page draws the scissors on none of the seven marks"
    with test_tabs {
  tab = open_free_cut()
  tab.click("Traveling")
  transform = tab.attribute(css(".scissors"), "transform") else panic("they aren't placed")
  degrees = transform.cut_text("rotate(").1?.cut(')').0.to_float() else panic("they aren't turned")
  at = placed_at(tab, ".scissors")
  parts = metal().map(part => at + turned(part, degrees))
  for turn in 1..=7 {
    ends = points_of(tab, ".cutting-line:nth-child({turn})")
    expect not touch_mark(parts, Span { from: ends[0], to: ends[1] })
  }
}
