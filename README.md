# Where the Hair Will Fall

This is a haircutting drill for salon apprentices. It shows a section of straight hair on a side
view of a head, and asks how that section will hang once it's lifted, cut and let go. It learns
which holding angles you misjudge, and brings those back.

- In **Drill**, you sketch where the ends will fall, or choose the lift that leaves a pictured
  shape.
- In **Free cut**, you try any cut, with nothing to get right. A teacher can turn the shape into a
  question, and hand the page to an apprentice.
- In **Progress**, you see how each holding angle is going, and which way your misses lean.

It runs in the browser, with no server, and keeps your progress there. It's written in Stet, whose
pages are experimental, and has been tried only in Chromium.

## Try one exercise

You need Stet, and Node 22.15 or later. Run this in the project's folder, and open
http://127.0.0.1:8080.

    stet run --watch

1. Exercise 1 asks "Where will it fall?" The boxes give the cut: Lift 90°, Hold Parallel, Line
   Square, Head Average and Guide 15 cm. The hair is held straight out, to be cut on the red line,
   15 cm along the middle strand, which is the *guide*.
2. The dots are your sketch of where the seven strands will end. You could drag them, or draw one
   line across them all. This time, open **Place the ends with sliders**, and set each slider as in
   the table below.
3. Press **Cut and drop**. The cut plays out, and the page says "That's where it falls", and then
   "Every end of your sketch is within 0.5 cm. Near level, the lengths differ, because the head
   curves away from the straight line." It also says how far off each strand was.

   | Strand | You set | The page says |
   |-|-|-|
   | Crown | 19.0 cm | 0.5 cm long |
   | Below crown | 17.0 cm | 0.5 cm long |
   | Above guide | 15.0 cm | 0.4 cm short |
   | Guide | (it's given) | exact |
   | Below guide | 15.0 cm | 0.2 cm short |
   | Above nape | 16.0 cm | 0.1 cm long |
   | Nape | 17.0 cm | 0.4 cm short |

4. Move **Lift the cut hair again** to 90°, and the ends meet the red line once more.
5. Press **Next exercise**. Exercise 2 asks "Which lift leaves this shape?"

Had you left the sketch level, the page would have said "Look again at the lift". That's its guess
at your *slip*, the thing that you misread. Its button, **Practice the lift**, would then have
brought a *pair*: two exercises that change only that. An exercise that isn't part of a pair is
*fresh*.

## What's proved, and what's only tested

These are proved for every input:

- A cut never lengthens a strand: each keeps its length or takes the cut's, whichever is less. A
  Traveling cut at 90° leaves each at the guide's length, unless it was already shorter.
- Lifting or dropping never changes a strand's length: its links add up to that, even in mid-swing.
- Every target shape comes from a cut that the controls allow, and that cut passes.
- An answer passes exactly when every strand is within 1.5 cm of the target, or 2 cm for a sketch.
  The figures by strand agree with that verdict.
- A sketch is never longer than the uncut hair, and its guide can't be moved. A stroke, a slider's
  run or Clear sketch adds one step if it changed an end, and Undo takes back exactly the last.
- A miss gets a slip exactly when one that the drill tries fits, and the one that's named does.
- Answering and moving on earn, order and queue pairs as "Pairs" says below.
- An angle's tries, grade and lean are as "Progress" says. It's never called misjudged without a
  miss against it, nor steady just after one. No fresh exercise brings a factor in early.
- A second answer to an exercise changes nothing. Nor does answering or moving on in a tab that's
  out of date.
- Switching the hold gives the lift and line that "Free cut" says.
- Any first cut can be asked for, and a question has the hair's head and last cut. That its dots are
  the hair's own ends is checked on every call, and there's a question exactly when they are.
- Asking or answering that question saves nothing, and leaves the drill's unfinished answer alone.
  Starting over asks first. These two rest on Stet's experimental model of a page.

These are only tested:

- A strand's links join up and stay out of the skull, since the proofs don't follow floating-point
  geometry. Each cut leaves the right lengths, and can be sketched exactly. That's tried on all
  13,500 cuts of uncut hair: 12,987 Parallel and 513 Traveling, of which the drill sets 468 and 84.
- On the drill's cuts, a line through the true ends passes from either end, even if it begins on a
  dot.
- Each figure by strand has the right size and direction. Each slip leaves the right shape, and the
  best is named when several fit, though their ranking is proved.
- A pair comes within twelve exercises, and is shown and saved in its order. Copying its first half
  never passes the second on the lift or the line. Only answering and moving on change the exercise
  or the waiting pairs.
- Misjudged angles come up most often, each factor does come in, and a whole course finds an
  apprentice's weak angle.
- The page hands the rules what's on its screen, and draws, explains and saves what comes back. So
  its sliders reach every cut, its controls make Undo's steps as "Sketching" says, and starting over
  forgets everything.
- In Free cut, switching the hold cuts nothing, and Undo brings back the cut before. A question
  hides its lift and the drill's pair, and choosing a lift or going back leaves the drill alone.

The proofs don't rule out a panic, and nothing checks that a slip is what the apprentice had in
mind.

## The rules

### The hair and the two holds

- The hair is seven strands that don't stretch, curl or spring. They stand further off the skull
  than real hair does, so that each can be drawn on. The fine hair between them is only for looks.
- In a **Parallel** cut, the whole section is held one way and cut on one line, which can be tilted.
  Lift is measured from the natural fall: 0° hangs down, 90° is straight out and 180° is straight
  up.
- In a **Traveling** cut, the guide is cut first. Then, working out to the crown and then to the
  nape, each strand is held straight and parallel with the neighbor just cut, and is cut square,
  level with that neighbor's end, to the nearest millimeter. Lift is measured from the straight line
  between their roots: 90° is square to it, and less leans toward the nape. It runs from 45° to
  135°, and the line is always square. Lengths are worked out as if every strand reached, and one
  that's too short is left alone.

### Sketching

- A stroke reaches a strand by coming within 7 mm, and nearer than to any other. A drawn line marks
  each strand where it crosses. If it runs along a strand, the point furthest from the root counts,
  and if it leaves and comes back, the later crossing does.
- A stroke that begins on a dot moves only that dot, until it has reached all seven strands. From
  then on it's a line. If it first dragged the dot along its own strand, that strand is marked where
  the stroke last touched it.
- A step for Undo is a stroke, a drag or a tap in the picture, a run of moves of one slider, or
  Clear sketch. Something that changed no end isn't one, and nor is a run that ends where it began.
  A run lasts until another step or an Undo. The steps last as long as the sketch does.

### After an answer

- A pass gets a lesson on its angle, or on its line if that's tilted. For a chosen lift, it's about
  the picture's cut. The two 90° lessons say so where that cut leaves the nape as it was.
- A slip is only a guess, since a little more lift and a tilted line leave much the same shape. The
  drill tries the hold's other lifts, the other heads, and a fall that ignores the skull. On a
  tilted line it also tries a square or mirrored one, and on a Traveling cut, the same lift held
  parallel. So a square line or a Parallel hold is never counted as misread.
- A slip fits if it accounts for half of the error, which is the sum of the squares of the strands'
  gaps. If none does, the drill says so. Otherwise it names the closest, but the line, the head or
  the hold goes before the lift if it accounts for nine tenths.
- The Lift box shows both the chosen lift and the picture's, once they're known to differ.

### Pairs

- A slip earns a pair on its *factor*, which is the lift, the line, the head or the hold. Nothing
  else earns one. The two halves keep the rest of the missed head and cut.
- A pair on the lift is 60° apart, within the missed hold's range. Any other is always sketched.
- A pair's order is settled when it's earned, and is saved with it. The first half is never the
  missed cut on the same head, and the second comes right after it. On the hold, Parallel comes
  first. On the lift, the higher comes first, unless it's the missed cut, or the missed exercise's
  right answer would pass it and not the lower. That answer is the picture's lift, or a sketch's
  true ends.
- A pair waits until it's shown, or until a later miss on its factor takes its place, so two misses
  can share one. No answer moves it back, and the factor that has waited longest follows each fresh
  exercise. So one that's earned inside another waits for a fresh exercise, and a mistake may wait
  twelve exercises.

### Progress

- An *angle* belongs to one hold. Parallel has five, and Traveling has 45° (lifts to 65°), 90° (70°
  to 110°) and 135° (from 115°). A try belongs to the angle of its own hold that's nearest the
  exercise's own lift.
- An angle is judged by its last four tries, leaving out misses on the line, the head or the hold. A
  miss that nothing explains counts against it. It's misjudged if half or more were missed, and
  steady if there were at least two and none was.
- Its *lean* is how far the lift that was pictured is from the one that was cut at, averaged over
  its misses on the lift among those four.
- The last hundred attempts are kept, and the tries and the counts of slips are from those.
- Fresh exercises have tilted lines after three passes, the flat and round heads after six, and the
  Traveling angles after nine. A pair on the head can bring the other heads sooner.
- A saved course is checked as it's read: its cuts are allowed ones, each pair differs in one
  factor, at most one waits on each, and its result is of its own exercise. One that was saved
  before there were holds opens as it was, all of it Parallel.

### Free cut

- You set the hold, the lift, the cutting line, the length and the head. Cuts build on each other,
  and have an Undo that's separate from a sketch's.
- Switching to Traveling brings the lift to the nearest allowed, and squares and locks the line.
  Switching back unlocks the line, and restores neither.
- **Ask for this shape** opens a choose-the-lift question. The apprentice gets uncut hair on the
  same head, with the hold, line and guide length of the last cut that hasn't been undone, wherever
  the controls are now. The picture's lift is hidden until the answer is in, and the control starts
  at least 45° from it. The answer is judged, played out and explained as in the drill, however few
  passes there have been.
- There's a question only if the last cut, made alone on uncut hair, would leave this shape to the
  millimeter. So there's none for uncut hair, or where an earlier cut left some strand shorter. The
  button is then disabled, and a line beside it says which.
- The question is an *aside*. It has no number, counts toward nothing and earns no pair. **Back to
  Free cut** forgets it, and returns to the same hair, controls and Undo. A visit to another screen
  keeps the question, its lift and its result. On any return, a cut that was on show plays again.

### The picture and the buttons

- The scissors keep clear of the head. On a Parallel cut they run from the crown to the nape, or the
  other way if the head or its bun leaves no room at the crown. On a Traveling cut they wait beyond
  the ends, clear of every red mark and of the protractor's reading.
- A Traveling picture has each strand at the angle it's cut at. The guide has no neighbor to be
  measured from, so it and the protractor go by the scalp at its root. The slider that lifts the cut
  hair again has one more stop, below 45°, which drops it.
- A double tap or click on a button that gives way to something else counts once. For half a second,
  nothing takes a press within 40 pixels of the first. Presses elsewhere, and keys, still count. A
  slider that has come in the button's place also ignores the second half of a slower double click.

## Limits

- **A wrong lift can be blamed on something else,** by the nine-tenths rule. On a tilted line, about
  a third of the misses that are purely of lift get another factor's pair, and don't count against
  the angle. On a square line that's held parallel, it's about one in forty. None was, on the
  drill's Traveling cuts.
- **A sketch that tilts a square line** is mostly put down to the lift.
- **A line just beside a steep outline can miss,** since that outline runs along the strands. Two
  millimeters to one side can mark a strand 5 cm from its end.
- **A swipe on the picture doesn't scroll.** It can't be told from a stroke, so it draws, and Undo
  takes it back.
- **Copying the last answer can pass a pair on the lift.** On 8 of the drill's cuts, all sketches on
  the flat head with a tilted line, the missed exercise's answer passes both halves. And a pair that
  has had to wait follows some other exercise, whose answer may happen to pass its first half.
- **A pair on the head keeps the missed cut,** even where the two heads hang alike. On nearly half
  of the drill's Parallel cuts, tracing the first half passes the second, though the lengths mostly
  differ. A traveling guide leaves much the same lengths on every head, so there the halves differ
  mainly in how they hang.
- **On the flat head, the two holds leave much the same lengths,** so copying the first half of a
  pair on the hold passes the second. On the other heads it never does.
- **A long lesson can move the main button** down by a line, in a narrow window.
- **Only the course is kept.** A reload loses an answer that hasn't been handed in, and Free cut
  with its question. A save that can't be read, or fails its check, starts the drill afresh without
  a word.
- **A browser can lose a save.** One that's killed can lose the last minute's answers, and if two
  tabs save within a few milliseconds, one change may be lost.

## Working on the code

    stet test --scripts   # runs the tests, some in Chromium, and one script that needs Python 3
    stet prove            # proves the claims
    stet release          # writes the site to site/dist

In site/src, rules/ has the geometry, the judging and the course, with no vars or views. picture/
draws the side view, screens/ has the three screens and their parts, and saved.stet keeps the
course. Make any button that gives way to something else a `ShieldedButton`, from
screens/double_press.stet.

Tests sit beside what they test, and share the helpers in driving.tests, reading.tests and
rules/samples.tests. Never merge a spec function, a slow model or a claim's number with the code
that it checks.

In the code, a slip is a `Misreading`, and an angle is a `Band`. The head, as a factor, is
`curvature`, and the line's slope is a `Tilt`.

The page uses Stet's look, tabs, dialog, icons, data table and, in Free cut, undo. A sketch keeps
its own steps in a plain list, which its claims can see into. The page leaves out the zoomable
frame, since a drag on the picture has to sketch and not pan. It has no toasts or tooltips, since
feedback should stay in view, and no shortcuts, since each screen has only a few controls.
