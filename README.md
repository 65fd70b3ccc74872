# Where the Hair Will Fall

A haircutting drill. It shows a section of straight hair on a side view of a head, and asks how
that section will hang once it's lifted, cut and let go. It learns which holding angles you
misjudge, and brings those back.

- **Drill** has two kinds of exercise. Sketch where the ends will fall, by dragging the dots,
  drawing across them or using the sliders. Or choose the lift that leaves a pictured shape. The cut
  then plays out, and you can lift the cut hair again to see why it fell as it did.
- **Free cut** gives you the lift, the cutting line, the length and the head, with nothing to get
  right. Cuts build on each other, and can be undone.
- **Progress** shows how each holding angle is going, and which way your misses lean.

It runs in the browser, with no server, and keeps your progress there. It's written in Stet, whose
pages are experimental, and has been tried only in Chromium.

    stet run --watch    # serves it at http://127.0.0.1:8080, and needs Node 22.15 or later
    stet test           # runs the tests, some of them in Chromium
    stet prove          # proves the claims
    stet release        # writes the site to site/dist

## The rules it keeps

| Rule | Proved | Only tested |
|-|-|-|
| A cut never lengthens a strand. | Each strand is left at its old length or at its distance to the line, whichever is less. | Measuring that distance. |
| Lifting or dropping never changes a strand's length. | A strand is a chain of links, and at any lift, or in mid-swing, they add up to its length. | That the line on the screen measures the same, and stays out of the skull. |
| Every target shape comes from a cut that the controls allow. | Every exercise has an allowed lift that leaves its target exactly, and that passes. | That the slider and the sketch can reach it, and that the picture is of that target. |
| Any cut that lands close enough passes. | An answer passes exactly when every strand is within the tolerance of the target, whatever lift was chosen. | The tolerances, which are 1.5 cm for a cut and 2 cm for a sketch. |
| A mistake about the lift, the line or the head's curve brings a pair of exercises that change only that. | A miss that's put down to a factor queues a pair on it. The halves differ in that factor, and have the rest of the missed exercise's head and cut. The second follows the first. | Which factor a miss is put down to, and that the halves differ enough to see. |
| An exercise counts once. | A second answer to it changes nothing. | That this holds across reloads and tabs. |

How the angles are graded, and how often each comes up, is only tested. So are the gestures and all
that the page draws or says.

## What it decides for itself

- **Lift** is measured from the natural fall: 0° hangs down, 90° is straight out and 180° is
  straight up. Some schools measure from the scalp instead. The whole section is held parallel.
- **The hair** is seven strands that don't stretch, curl or spring. They stand further off the skull
  than real hair does, so that each can be drawn on. The fine hair between them is only for looks.
- **The cause of a miss** is a best guess, since a little more lift and a tilted line leave much the
  same shape. The drill tries other lifts, a square or mirrored line, the other heads, and a fall
  that ignores the skull. If none accounts for half of the error, it says so and sets no pair.
- **A pair** on the line or the head is always sketched. One that's earned inside another pair waits
  until after a fresh exercise, and a later miss on the same factor replaces it.
- **An angle** is judged by its last four tries, leaving out misses on the line or the head. The
  last hundred attempts are kept, and the counts of misreadings are from those.
- **Tilted lines** come in after three passes, and the flat and round heads after six, unless a pair
  brings them sooner.

## The code

In site/src, rules/ has the geometry, the judging and the course, with no vars or views. picture/
draws the side view, screens/ has the three screens, and saved.stet keeps the course.

It uses Stet's look, tabs, dialog, icons, data table and undo. It leaves out the zoomable frame,
since a drag on the picture has to sketch and not pan. It has no toasts or tooltips, since feedback
should stay until it's been read, and no shortcuts, since each screen has only a few controls.
