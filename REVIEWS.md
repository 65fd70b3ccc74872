# Reviews

## 2027-01-08, at 9cb28d6

Two small bugs, both mostly on touch screens. None in the spec's rules on lengths, targets and
passing cuts, and none that loses saved progress.

**Tried** in Chromium, with a mouse and with emulated touch, from phone to desktop size: the ticket's
cases, double clicks and taps, a held Enter, a drag that leaves the picture, two tabs answering at
once, starting over in the other tab, full storage and a save cut short. A course of 140 exercises,
with reloads, matched a separate tally of its verdicts, figures, pairs and Progress. Outside the
page: the verdict and the coaching for 32,835 chosen lifts, and a line through the true ends of
each of the drill's 552 cuts. Not tried: a real touch screen, another browser, or a killed one.

### Bugs

1. **A line through the true ends can be marked wrong.**
   - Input: on a 390 × 844 touch screen, sketch Traveling at 45° on the round head with a 15 cm
     guide. Put a finger where the nape will end, and draw through the seven true ends to the crown.
   - Right: a pass, with 22.0, 19.5, 17.2, 15.0, 12.9, 10.7, 8.5. The page says "draw one line across
     them all", and README.md said that such a line passes, from either end, on every cut that the
     drill sets.
   - Seen: the nape's dot goes up to 0.5 cm, and no other moves. Handed in, it's "Not quite", and
     Traveling 45° becomes Misjudged. The wrong sketch does show before it's handed in.
   - Also seen, drawing from the crown on the average head with a 15 cm guide: Parallel at 30°,
     square, and Parallel at 60° with the line 30°, crown longer, even when that line begins 1.5 cm
     outside the hair. Both get "Look again at the lift", and a pair. With a mouse: the flat head,
     30°, the line 30°, crown longer, 13 cm, begun on the crown's end.
   - By the rules' own code, a finger that begins on an end fails on 55 of the 552 cuts, and one
     that begins 1.5 cm outside fails on 15.

2. **A double tap on Back to Free cut changes the guide length.**
   - Input: on a 1024 × 768 touch screen, open Free cut, cut at 90° with the 15 cm guide, and ask.
     Tap the middle of **Back to Free cut** twice, 150 ms apart.
   - Right: the guide is still 15 cm. README.md says that Back "returns to the same hair, controls
     and Undo", and a double click with a mouse does.
   - Seen: the guide is 17 cm, or 14 cm if the question had been answered, and the hair is lifted
     again for that cut. Its lengths are unchanged. It also happens at 1180 × 820 and 820 × 1180,
     but didn't on three phone sizes.

### For the owner to decide

These gaps are known, and each could hurt a user.

- **Should a wrong lift be blamed on the line or the head?** Choose 160° for a square 180° picture
  on the average head, 15 cm. The page says "Look again at the head", and the angle gains no try.
  Among misses within 30° on a tilted line, this happens to 68 of 92 at the 0° angle, crown shorter,
  and 62 of 116 at 180°, crown longer. In the long course, the apprentice never misread a line or a
  head, yet Progress counted 25 and 12 in the last hundred. It did find their weak angle.
- **Should a pair's second half pass by copying the first?** On the flat head, it does in every pair
  on the hold that the drill sets. In about half of the Parallel pairs on the head, every end hangs
  within 2 cm of the first half's. Those passes count toward a steady angle.
- **Should an unreadable save be mentioned?** One that's cut short opens at Exercise 1 without a
  word. Its text is kept under `course.unread`, but the page offers no way back to it.
- **Should Back hide the lift?** Pressed before answering, it shows the teacher's Lift slider, which
  is the answer unless they moved it. Asking again gives the same question.
- **Should a reload keep Free cut and an unfinished sketch?** It loses both without asking.
- **Should the Traveling 90° lesson mention a short nape?** At 110° with a 20 cm guide, a pass says
  that each strand is cut to about its neighbor's length. The last two are 22.0 and 19.7 cm.
- **Should more of Free cut's shapes make a question?** A few that one cut does leave are refused.
  Cut at 15° with a 12 cm guide, and then at 0° with 13 cm. The line says that "a question needs a
  shape that one cut leaves", yet 5° with the line 10°, crown shorter, and 12 cm leaves just that.

## 2027-01-09, at cfdb1b2

No new bug. The code hasn't changed since the review above, so its two bugs and its questions stand.

**Tried** the released build in Chromium, where that review didn't look:

- 1,200 random steps in Free cut, with 166 cuts and 61 questions, against a separate model of the
  hair. Every length, Undo, dot and verdict matched. Drawn strands kept their length in mid-swing.
- A tab of the build from before there were holds, left open beside this one. It's told that it
  can't save, and the course is unharmed. Also storage that's blocked or cleared, and coming back by
  the browser's Back button after another tab has moved on.
- The keyboard alone, three other locales, forced colors, sorting the table after 116 exercises, and
  refusing and then accepting Start over.
- By emulated touch: double taps on the drill's buttons at six sizes, a swipe, a pinch, and a drag
  that begins on cut hair and ends outside the picture.
- In the model, on the drill's 552 cuts: lines that overshoot the ends or run beside them, and
  answers that make exactly one slip. The counts below are the model's, and each example was seen in
  the page.

Not tried: a real touch screen, a screen reader or another browser.

### For the owner to decide

- **Should a swipe to scroll be able to spoil a sketch?** On a 390 × 844 phone, the picture fills
  nearly half of the screen and stays in view. Sketch 90° on the average head exactly, and swipe up
  from the middle of the picture. The page doesn't scroll, and the top three ends go from 18.5, 16.5
  and 15.4 cm to 7.9, 7.4 and 9.4. A pinch moves an end too, and doesn't zoom. The change shows, but
  there's no Undo, only Clear sketch.
- **Should a line that's 2 mm from the true outline miss?** A steep outline runs along the strands.
  Sketch 180° on the round head, with the line 30°, crown shorter, and a 13 cm guide. Draw through
  the true ends, but 2 mm nearer the head, which is under 3 pixels at 1280 × 800. "Above guide" is
  marked at 4.4 cm and not 9.4, and it's "Not quite", which counts against the angle. That shift
  fails on 32 cuts, and 3 mm either way on about 50, all at 105° or more.
- **Should choosing a lift ever bring a Traveling pair on the hold or the head?** For Traveling at
  105° on the average head with a 15 cm guide, someone who pictures it held parallel chooses 120°.
  They get "Look again at the lift", and a pair on the lift. So do all 18 such misses on the hold,
  and all 41 that picture another head. Exact sketches of those slips are named rightly.
- **Should the Parallel 90° lesson say "similar lengths"?** A pass at 75° on the round head with a
  13 cm guide says that "the strands are cut to similar lengths". They run from 12.6 to 20.4 cm.
  Expecting equal lengths is the very mix-up that a pair on the hold is there to cure.
- **Should a pair's first half pass by copying the answer just shown?** Miss a square 165° picture
  on the average head, 15 cm, and be told that it was 165°. The pair opens at 180°, where 165° passes
  and counts toward the angle that was just missed. That's so for 32 cuts, at 150° and 165°.
- **Should the waiting scissors stay in the picture on a Parallel cut?** With a long guide and the
  line 30°, crown longer, they can be cut off. On the round head at 75° with 20 cm, only their points
  show. The cut's ends are always in view.
