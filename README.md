# Where the Hair Will Fall

A haircutting drill. It shows a section of straight hair on a side view of a head, and asks how
that section will hang once it's lifted, cut and let go. It learns which holding angles you
misjudge, and brings those back.

- **Drill** has two kinds of exercise. Sketch where the ends will fall, by dragging the dots,
  drawing across them or using the sliders, and undo any step. Or choose the lift that leaves a
  pictured shape. The cut then plays out, and you can lift the cut hair again to see why it fell as
  it did.
- **Free cut** gives you the hold, the lift, the cutting line, the length and the head, with nothing
  to get right. Cuts build on each other, and can be undone. A teacher can turn the shape into a
  question, and hand the page to an apprentice.
- **Progress** shows how each holding angle is going, and which way your misses lean.

It runs in the browser, with no server, and keeps your progress there. It's written in Stet, whose
pages are experimental, and has been tried only in Chromium.

    stet run --watch    # serves it at http://127.0.0.1:8080, and needs Node 22.15 or later
    stet test           # runs the tests, some of them in Chromium
    stet prove          # proves the claims
    stet release        # writes the site to site/dist

## The two holds

- **Parallel.** The whole section is held one way and cut on one line, which can be tilted. Lift is
  measured from the natural fall: 0° hangs down, 90° is straight out and 180° is straight up.
- **Traveling.** The guide is cut to its length. Then, working out to the crown and then to the nape,
  each strand is held straight and parallel with the neighbor just cut, and is cut square, level
  with that neighbor's end, to the nearest millimeter. Lift is measured from the straight line
  between their roots: 90° is square to it, and less leans toward the nape. It runs from 45° to
  135°, and the line is always square. Lengths are worked out as if every strand reached, and one
  that's too short is left alone. So 90° leaves every strand at the guide's length, unless it was
  already shorter.

In Free cut, switching the hold cuts nothing. Switching to Traveling brings the lift to the nearest
allowed, and squares and locks the line. Switching back unlocks the line, and restores neither.

## Asking for a shape

In Free cut, **Ask for this shape** opens a choose-the-lift question whose dots are the ends of the
hair as it's been cut, to the millimeter. The apprentice gets uncut hair on the same head, with the
hold, line and guide length of the last cut that hasn't been undone, wherever the controls are now.
The picture's lift is hidden until the answer is in, and the control starts at least 45° from it.
The answer is judged, played out and explained as in the drill, however few passes there have been.

There's a question only if the last cut, made alone on uncut hair, would leave exactly this shape.
So there's none for uncut hair, or where an earlier cut left some strand shorter than the last one
would, even by a millimeter: the dots have to be the hair's own ends, and a target has to come from
one cut. The button is then disabled, and a line beside it says which.

The question is an aside. It has no number, counts toward nothing, earns no pair, and changes nothing
in Progress or the drill. **Back to Free cut** forgets it, and returns to the same hair, controls and
Undo. A visit to another screen keeps the question, its lift and its result, and a reload forgets it.
On any return, a cut that was on show plays again.

## The rules it keeps

| Rule | Proved | Only tested |
|-|-|-|
| A cut never lengthens a strand. | With either hold, each strand is left at its old length or at the length that the cut gives it, whichever is less. | That the cut gives the right length, on every cut. |
| Traveling at 90° leaves the guide's length. | On any head and after any earlier cuts, every strand is left at exactly the guide's length, unless it was already shorter. | |
| Lifting or dropping never changes a strand's length. | A strand is a chain of links. With either hold, at any lift or in mid-swing, they add up to its length. | That the links join up, and stay out of the skull. |
| Every target shape comes from a cut that the controls allow. | A target is what its cut leaves of uncut hair. Some lift that its hold allows leaves it exactly, and passes. | That the sliders reach every cut, and that a sketch can be set to every target. |
| Any cut that lands close enough passes. | An answer passes exactly when every strand is within 1.5 cm of the target, or 2 cm for a sketch. The figures by strand are all within that limit exactly when it passes. | Each figure's size, and whether it says long or short. |
| A line drawn through the true ends passes. | Only that a sketch is never longer than the uncut hair, and that its guide can't be moved. | That it passes from either end, on the drill's cuts, even if it begins on a dot. |
| Undo brings back the sketch exactly as it was. | A stroke, a run of one slider or Clear sketch adds one step if it changed an end, and none if it didn't. Undo restores all seven ends from before the last step, and keeps the earlier steps. | That each control makes its step, that a slider's run goes on and ends when it should, and how long the steps last. |
| A miss is put down to a slip that fits it. | A miss gets a slip exactly when one that the drill tries accounts for half of the error, and the one that's named does. A Parallel miss is never put down to the hold, nor a Traveling one to the line. | The shape that each slip would leave. Which is named when several fit, though their ranking is proved. |
| A mistake about the lift, the line, the head or the hold brings a pair of exercises that change only that. | Such a miss earns a pair, and nothing else does. The two differ in that factor alone, and keep the rest of the missed head and cut. The first is never the missed cut on the same head, and the second comes right after it. A pair on the hold is Parallel and then Traveling. | That the two differ enough to matter. Copying the first never passes the second on the lift or the line, but can on the head or the hold (see Limits). |
| A pair on the lift can't be begun by copying. | The missed exercise's right answer never passes the first half, unless it would pass both. The higher lift comes first, unless it's the missed cut, or that answer would pass it alone. | That the page shows the halves in that order, and that a pair which was already saved keeps its own. |
| A pair isn't lost. | It waits until it's shown, or until a later miss on the same factor takes its place. No answer moves it back, and the one at the front follows each fresh exercise. | That a mistake brings a pair on its factor within twelve exercises, whatever else is missed. |
| It learns which angles are misjudged. | Each angle's tries, grade and lean are as "An angle" says below. A try counts only toward an angle of its own hold. An angle is never called misjudged without a miss that counts against it, nor steady just after one. | That misjudged angles come up most often, and that a whole course finds an apprentice's weak angle. |
| One factor comes in at a time. | No fresh exercise has a tilted line before three passes, another head before six, or a traveling guide before nine. | That they do come in then. |
| An exercise counts once. | A second answer to it changes nothing. Nor does answering or moving on in a tab that's out of date. | |
| A question's dots are the ends that Free cut showed. | This is checked on every call, and there's a question exactly when they match. It has the hair's head and its last cut. Any first cut makes one. | That Undo brings back the cut before, and that the lift stays hidden. |
| Asking or answering changes nothing in Progress or the drill. | Neither step saves anything, or changes the drill's unfinished answer. | The same of choosing the lift and going back, and that the drill's pair doesn't show in the question. |
| Switching the hold cuts nothing. | Only that it gives the nearest lift that the hold allows, and Traveling a square line. | That the hair is left as it was. |
| Starting over asks first. | The step that starts over runs only after a yes in a dialog. | That it then forgets everything. |

A *slip* is the drill's guess at what was misread, and nothing checks that it's what the apprentice
had in mind. A *fresh* exercise is one that isn't part of a pair.

**Where the proofs stop.**

- They cover the rules, and not the page around them. It's only tested that the page hands over
  what's on its screen, and that it draws, explains and saves what comes back.
- What's proved of pairs, and of when each factor comes in, is about the two steps that take an
  answer and move on. It's only tested that nothing else changes the waiting pairs or the exercise.
- They don't follow the floating-point geometry, so that's tested. "Every cut" above means all 13,500
  that the controls allow, made on uncut hair: 12,987 Parallel and 513 Traveling. The drill sets 468
  and 84 of them.
- They don't rule out a panic.
- Two rest on Stet's experimental model of a page: that a question leaves the drill alone, and that
  starting over asks first.
- A browser has no lock on its storage, so if two tabs save within a few milliseconds, one change may
  be lost.

**Checked at run time.** A saved course is checked as it's read: its cuts are allowed ones, each
pair differs in one factor, at most one waits on each, and its result is of its own exercise. If it
fails, the drill starts afresh.

## What it decides for itself

- **The hair** is seven strands that don't stretch, curl or spring. They stand further off the skull
  than real hair does, so that each can be drawn on. The fine hair between them is only for looks.
- **The cause of a miss** is a best guess, since a little more lift and a tilted line leave much the
  same shape. The drill tries the hold's other lifts, the other heads, and a fall that ignores the
  skull. On a tilted line it also tries a square or mirrored one, and on a Traveling cut, the same
  lift held parallel. A square line is never counted as misread, and nor is a Parallel hold. The
  error is the sum of the squares of the strands' gaps. If no slip accounts for half of it, the
  drill says so and sets no pair. Otherwise it names the closest, but the line, the head or the hold
  goes before the lift if it accounts for nine tenths.
- **A pair** on the line, the head or the hold is always sketched. One on the hold is Parallel and
  then Traveling. The others keep the missed hold, and one on the lift is 60° apart within that
  hold's range. Its halves change places if the missed exercise's right answer would pass the first
  and not the second. That answer is the picture's lift, or a sketch's true ends. The order is
  settled when the pair is earned, and is saved with it. A pair that's earned inside another waits
  until after a fresh exercise. Pairs take turns, and the factor that has waited longest goes first,
  so a mistake may wait twelve exercises for its pair. A later miss on the same factor replaces the
  waiting pair, so two misses can share one.
- **A drawn line** marks each strand where it crosses. If it runs along a strand, the point furthest
  from the root counts, and if it leaves and comes back, the later crossing does.
- **A stroke that begins on a dot** moves only that dot, until it has reached all seven strands.
  From then on it's a line. It reaches a strand by coming within 7 mm, and nearer than to any other.
  If it first slid the dot along its own strand, that strand is marked where the stroke last touched
  it.
- **A step for Undo** is a stroke, a drag or a tap in the picture, a run of moves of one slider, or
  Clear sketch. Something that changed no end isn't one, and nor is a run that ends where it began.
  A run lasts until another step or an Undo. The steps last as long as the sketch does, and Free
  cut's Undo is separate.
- **An angle** belongs to one hold. Parallel has five, and Traveling has 45° (lifts to 65°), 90° (70°
  to 110°) and 135° (from 115°). Each is judged by its last four tries, leaving out misses on the
  line, the head or the hold. A miss that nothing explains counts against it. It's misjudged if half
  or more were missed, and steady if there were at least two and none was. A try belongs to the
  angle of its own hold that's nearest the exercise's own lift. An angle's lean is how far the lift
  that was pictured is from the one that was cut at, averaged over its misses on the lift among those
  four. The last hundred attempts are kept, and the tries and the counts of misreadings are from
  those.
- **Tilted lines** come in after three passes, the flat and round heads after six, and the Traveling
  angles after nine. A pair on the head can bring the other heads sooner.
- **A pass gets a lesson,** on its angle, or on its line if that's tilted. For a chosen lift, it's
  about the picture's cut. The two 90° lessons say so where that cut leaves the nape as it was.
- **A double tap or click** on a button that gives way to something else counts once. For half a
  second, nothing takes a press within 40 pixels of the first. Presses elsewhere, and keys, still
  count.
- **The Lift box** shows both the lift that was chosen and the picture's, once they're known to
  differ.
- **The scissors** keep clear of the head. On a Parallel cut they run from the crown to the nape, or
  the other way if the head or its bun leaves no room at the crown. On a Traveling cut they wait
  beyond the ends, clear of every red mark and of the protractor's reading.
- **A Traveling picture** has each strand at the angle it's cut at. The guide has no neighbor to be
  measured from, so it and the protractor go by the scalp at its root. The slider that lifts the cut
  hair again has one more stop, below 45°, which drops it.
- **A course that was saved before there were holds** opens as it was, all of it Parallel.

## Limits

- **A wrong lift can be blamed on something else,** by the nine-tenths rule. On a tilted line, about
  a third of the misses that are purely of lift get another factor's pair, and don't count against
  the angle. On a square line that's held parallel, it's about one in forty. None was, on the
  drill's Traveling cuts.
- **A line just beside a steep outline can miss,** since that outline runs along the strands. Two
  millimeters to one side can mark a strand 5 cm from its end.
- **A swipe on the picture doesn't scroll.** It can't be told from a stroke, so it draws, and Undo
  takes it back.
- **A sketch that tilts a square line** is mostly put down to the lift.
- **On a few sketches, copying passes both halves of a pair on the lift.** That's 8 of the drill's
  cuts, all on the flat head with a tilted line. And a pair that has had to wait follows some other
  exercise, whose answer may happen to pass its first half.
- **A pair on the head keeps the missed cut,** even where the two heads hang alike. On nearly half of
  the drill's Parallel cuts, tracing the first half passes the second, though the lengths mostly
  differ.
- **On the flat head, the two holds leave much the same lengths,** so copying the first half of a
  pair on the hold passes the second. On the other heads it never does.
- **A traveling guide leaves much the same lengths on every head,** so a Traveling pair on the head
  differs mainly in how they hang.
- **Only the course is kept.** A reload loses an answer that hasn't been handed in, and the free cut
  with its question. A browser that's killed can lose the last minute's answers, and a save that
  can't be read starts the drill afresh without a word.

## The code

In site/src, rules/ has the geometry, the judging and the course, with no vars or views. picture/
draws the side view, screens/ has the three screens and Free cut's question, and saved.stet keeps the
course.

It uses Stet's look, tabs, dialog, icons, data table and, in Free cut, undo. A sketch keeps its own
steps in a plain list, which its claims can see into. The page leaves out the zoomable frame, since
a drag on the picture has to sketch and not pan. It has no toasts or tooltips, since feedback should
stay until it's been read, and no shortcuts, since each screen has only a few controls.
