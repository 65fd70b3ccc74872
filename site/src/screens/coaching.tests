// The coaching states rules of thumb. These check that the hair really follows them.
import ../rules/cut { GuideLength, Lift }
import ../rules/every_cut { drill_sketches, sketches_on }
import ../rules/exercise { Exercise }
import ../rules/record
import ../rules/hair { Hair, after_cut, uncut }

test "more lift never leaves the crown longer, or the nape shorter" (
  head: Head,
  cut: Cut,
  aimed: Lift,
) {
  lift = cut.hold.nearest_lift(F64(aimed))
  (low, high) = (min(lift, cut.lift), max(lift, cut.lift))
  lower = after_cut(head, Cut { ..cut, lift: low }).ends
  higher = after_cut(head, Cut { ..cut, lift: high }).ends
  expect higher[0] <= lower[0] and higher[6] >= lower[6]
}

test "a line that leans away from the crown leaves it longer, and the nape no longer" (
  head: Head,
  lift: Lift,
  guide_cm: GuideLength,
) {
  cut = Cut { lift, guide_cm }
  square = after_cut(head, Cut { ..cut, tilt: 0 }).ends
  away = after_cut(head, Cut { ..cut, tilt: 30 }).ends
  toward = after_cut(head, Cut { ..cut, tilt: -30 }).ends
  expect toward[0] < square[0] < away[0] and toward[6] >= square[6] >= away[6]
}

test "held overhead, the crown is shortest and the nape keeps its length" (head: Head) {
  ends = after_cut(head, Cut { lift: each(165, 180), guide_cm: each(13, 16) }).ends
  expect ends.min() == ends[0] and ends[6] == uncut(head).ends[6]
}

fn expect_true_of_lengths(said: Str, from: Hair, to: Hair) {
  for (name, strand) in [("crown", 0), ("nape", 6)] {
    expect said.contains("{name} longer") == (to.ends[strand] > from.ends[strand])
    expect said.contains("{name} shorter") == (to.ends[strand] < from.ends[strand])
  }
}

fn is_spread_further(from: Hair, to: Hair) -> Bool {
  spreads = [from, to].map(hair => {
    heights = List.filled_by(7, strand => hair.end_height(strand)).sorted()
    heights[6] - heights[0]
  })

  spreads[1] > spreads[0]
}

test "whatever is said of more or less lift is true of the two cuts that it compares" {
  set_time_limit(120s)
  head = each(Head.flat, Head.average, Head.round)
  for held in drill_sketches(head) {
    for lift in held.cut.hold.lowest..=held.cut.hold.highest by 15 {
      if lift == held.cut.lift { continue }
      (from, to) = (after_cut(head, Cut { ..held.cut, lift }), held.target())
      sketched = Attempt {
        exercise: held,
        answer: :sketched(from.ends),
        verdict: :misread(:other_lift(lift)),
      }

      chosen = Attempt {
        exercise: Exercise { ..held, task: :choose_lift },
        answer: :lifted(lift),
        verdict: :misread(:other_lift(held.cut.lift)),
      }

      for said in [explanation(sketched), explanation(chosen)] {
        expect said.contains(if held.cut.lift > lift { "More lift" } else { "Less lift" })
        expect_true_of_lengths(said, from, to)
        expect said.contains("further apart") == is_spread_further(from, to)
        expect said.contains("closer together") != said.contains("further apart")
      }
    }
  }
}

test "whatever is said of a tilted line is true of it, against a square one" {
  head = each(Head.flat, Head.average, Head.round)
  for exercise in drill_sketches(head).filter(it => it.cut.tilt != 0) {
    (square, tilted) = (after_cut(head, Cut { ..exercise.cut, tilt: 0 }), exercise.target())
    verdicts: List<Verdict> = [
      :passed,
      :misread(:other_line(0)),
      :misread(:other_line(-exercise.cut.tilt)),
    ]
    for verdict in verdicts {
      said = explanation(Attempt { exercise, answer: :sketched(tilted.ends), verdict })
      expect_true_of_lengths(said, square, tilted)
    }
  }
}

// A slip about the line or the head can be named ahead of a lift that fits better.
test "a sketch of one lift's very shape isn't said to look most like anything else" {
  for exercise in drill_sketches(:round)
      .filter(it => it.cut.hold.allows(it.cut.lift - 30) and it.cut.guide_cm == 15) {
    lift = exercise.cut.lift - 30
    drawn = after_cut(:round, Cut { ..exercise.cut, lift }).ends
    said = explanation(record.judge(exercise, :sketched(drawn)))
    expect not said.contains("most like") or said.contains("most like what you'd get at {lift}°")
  }
}

test "whatever is said of a traveling guide is true of it, against the same lift held parallel" {
  head = each(Head.flat, Head.average, Head.round)
  for held in drill_sketches(head).filter(it => it.cut.hold == :traveling) {
    parallel = after_cut(head, Cut { ..held.cut, hold: :parallel })
    verdict = Verdict.misread(:held_parallel)
    sketched = Attempt { exercise: held, answer: :sketched(parallel.ends), verdict }

    // What's said of a chosen lift is about the cut that was made, and not the picture's.
    picture = Exercise {
      task: :choose_lift,
      head,
      cut: Cut { ..held.cut, lift: 180 - held.cut.lift },
    }

    chosen = Attempt { exercise: picture, answer: :lifted(held.cut.lift), verdict }
    for attempt in [sketched, chosen] {
      expect_true_of_lengths(explanation(attempt), parallel, held.target())
    }
  }
}

test "a traveling cut is never coached about one line, or about a nape that tucks in" {
  verdicts: List<Verdict> = [
    :unexplained, :misread(:other_head(:flat)), :misread(:other_head(:round)), :misread(:no_drape),
  ]
  hold = each(Hold.parallel, Hold.traveling)
  exercise = Exercise { task: :sketch, head: :average, cut: Cut { lift: 90, hold } }
  said =
    verdicts.map(verdict => explanation(Attempt { exercise, answer: :sketched([150; 7]), verdict }))
  expect said.any(it => it.contains("the line")) == (hold == :parallel)
  expect said.any(it => it.contains("nape tucks")) == (hold == :parallel)
}

test "each traveling angle's lesson is true of every cut that the drill sets at it" {
  head = each(Head.flat, Head.average, Head.round)
  for exercise in drill_sketches(head).filter(it => it.cut.hold == :traveling) {
    ends = exercise.target().ends
    said = explanation(record.judge(exercise, :sketched(ends)))
    leads = List.filled_by(6, upper => ends[upper] - ends[upper + 1])
    if exercise.cut.lift <= 65 {
      expect said.contains("longer than the one below") and leads.all(lead => lead > 0)
    } else if exercise.cut.lift <= 110 {
      expect said.contains("about its neighbor's length") and leads.all(lead => lead.abs() < 10)
    } else {
      expect said.contains("upper strands are cut shortest") and leads[..5].all(lead => lead < 0)
      expect ends[6] > ends[4]
    }
  }
}

// Each thing that a lesson might say of the lengths, and whether it's so of this cut.
fn statements(exercise: Exercise, said: Str) -> List<(Text, Bool)> {
  ends = exercise.target().ends
  leads = List.filled_by(6, upper => ends[upper] - ends[upper + 1])
  range = ends.sorted()[6] - ends.sorted()[0]
  are_cut = if said.contains(short_nape) { leads[..5] } else { leads[..] }
  [
    ("similar lengths", range <= 20),
    ("the lengths differ", range > 10),
    ("about its neighbor's length", are_cut.all(lead => lead.abs() <= 15)),
    ("longer than the one below", leads.all(lead => lead > 0)),
    ("upper strands are cut shortest", ends[..3].min() == ends.min()),
    ("crown is cut shortest", ends.min() == ends[0]),
    ("nape doesn't reach", is_nape_whole(exercise)),
    (short_nape, is_nape_whole(exercise)),
  ]
}

const short_nape = "the nape is too short to be cut"

fn is_nape_whole(exercise: Exercise) -> Bool {
  exercise.target().ends[6] == uncut(exercise.head).ends[6]
}

// Free cut can ask for the lifts at an angle's edges, and for guides that the drill never sets.
test "what a lesson says of the lengths is true of every square cut that can be asked for" {
  set_time_limit(120s)
  head = each(Head.flat, Head.average, Head.round)
  for exercise in sketches_on(head, each(12..=20)).filter(it => it.cut.tilt == 0) {
    said = explanation(record.judge(exercise, :sketched(exercise.target().ends)))
    made = statements(exercise, said).filter(it => said.contains(it.0))
    expect made.filter(it => not it.1) == []

    // The two lowest lessons say nothing of lengths. No other may be reworded out of this test.
    band = band_of(exercise.cut)
    expect made.is_empty() == (band is :down | :low)
    if band.middle == 90 { expect said.contains(short_nape) == is_nape_whole(exercise) }
  }
}
