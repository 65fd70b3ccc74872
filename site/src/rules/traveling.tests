import ./every_cut { traveling_sketches }
import ./hair { Ends, after_cut, uncut }
import ./head { strand_count }
import ./plane { direction, heading_of }

fn traveling_cut(lift: Lift, guide_cm: cut.GuideLength = 15) -> Cut {
  Cut { lift, guide_cm, hold: :traveling }
}

expect after_cut(:average, traveling_cut(90)).ends == [150; 7]

expect after_cut(:round, traveling_cut(90, guide_cm: 20)).ends
  == [200, 200, 200, 200, 200, 200, 197]

expect after_cut(:average, traveling_cut(45)).ends == [213, 192, 171, 150, 129, 109, 90]
expect after_cut(:average, traveling_cut(135)).ends == [87, 108, 129, 150, 171, 191, 197]

test "90° leaves every strand at the guide's length, on every head, unless it was shorter" {
  (head, guide_cm) = (each(Head.flat, Head.average, Head.round), each(12..=20))
  for before in [
    uncut(head),
    after_cut(head, Cut { lift: 0 }),
    after_cut(head, Cut { lift: 180 }),
  ] {
    after = before.trimmed(traveling_cut(90, guide_cm: guide_cm))
    for strand, was in before.ends { expect after.ends[strand] == min(was, guide_cm * 10) }
  }
}

test "a strand that's too short is left alone, and those beyond it are cut as if it had reached" {
  short_guide = after_cut(:average, Cut { lift: 90, guide_cm: 12 })
  expect short_guide.ends == [155, 135, 124, 120, 122, 129, 144]
  expect short_guide.trimmed(traveling_cut(90, guide_cm: 14)).ends
    == [140, 135, 124, 120, 122, 129, 140]
}

// A slow model, which picks up each pair of strands and tries every length for the new one.
fn cut_by_hand(head: Head, cut: Cut) -> Ends {
  var ends: Ends = [0; 7]
  ends[3] = cut.guide_cm * 10
  for (strand, neighbor) in [(2, 3), (1, 2), (0, 1), (4, 3), (5, 4), (6, 5)] {
    toward_nape = head.root(max(strand, neighbor)) - head.root(min(strand, neighbor))
    held = direction(heading_of(toward_nape) + F64(cut.lift))
    level = (head.root(neighbor) + held * F64(ends[neighbor])).dot(held)
    ends[strand] = List
        .filled_by(450, mm => mm)
        .min_by(mm => ((head.root(strand) + held * F64(mm)).dot(held) - level).abs())
      else panic("no lengths")
  }

  ends
}

test "every traveling cut leaves what cutting it a strand at a time would" {
  head = each(Head.flat, Head.average, Head.round)
  for exercise in traveling_sketches(head, each(12..=20)) {
    by_hand = cut_by_hand(head, exercise.cut)
    expect exercise.target().ends
      == hair.ends_by(strand => min(by_hand[strand], uncut(head).ends[strand]))
  }
}

test "on every traveling cut, each strand is held straight, and level with its neighbor's end" {
  head = each(Head.flat, Head.average, Head.round)
  for exercise in traveling_sketches(head, each(12..=20)) {
    cut = exercise.cut
    for strand in 0..strand_count {
      held = path.lay(head, strand, length(head, cut, strand), cut.pull())
      heading = held.links[0].heading
      expect uncut(head).path(strand, cut.pull()).links.all(link => link.heading == heading)
      if strand == guide { continue }

      neighbor = if strand < guide { strand + 1 } else { strand - 1 }
      toward_nape = head.root(max(strand, neighbor)) - head.root(min(strand, neighbor))
      expect (heading - heading_of(toward_nape)).is_near(F64(cut.lift), 0.001)
      beside = head.root(neighbor) + direction(heading) * F64(length(head, cut, neighbor))
      expect (held.tip() - beside).dot(direction(heading)).abs() <= 0.5
    }
  }
}
