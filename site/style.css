@import "stet/look";
@import "./picture.css";

@palette { color: #0f6f72; gray: warm }

:root {
  --font-heading: "Iowan Old Style", "Palatino Linotype", Palatino, Georgia, "Liberation Serif", serif;
  --font-size: 15px;
  --radius: 10px;
  --paper: light-dark(#faf5ee, #1b1816);
  --backdrop: light-dark(#fffdf9, #262220);
  --rule: light-dark(#e4d9ca, #403933);
  --pencil: light-dark(#0f7c80, #5fd0d0);
  --cut: light-dark(#c9284d, #ff7d98);
  --good: light-dark(#2c7a3f, #74cf89);
  --fair: light-dark(#9a6508, #e6b450);
}

html, body { background: var(--paper) }

/* The frame */

.salon {
  --easel-width: clamp(28rem, (100dvh - 5.5rem) * 0.9, 56rem);
  max-width: calc(var(--easel-width) + 32.25rem);
  margin-inline: auto;
  padding: 0 1.5rem 1.25rem;
}

.salon > header {
  display: flex;
  flex-wrap: wrap;
  align-items: center;
  justify-content: space-between;
  gap: 0.25rem 2rem;
  padding-block: 0.8rem 1.1rem;
}

h1 { margin: 0; font-size: 1.6rem; font-style: italic; font-weight: 600 }
h2 { font-family: var(--font-heading); font-size: 1.75rem; line-height: 1.15 }

/* It's wide enough for a second tap that's a fingertip away from the first. */
.shield {
  position: fixed;
  z-index: 2;
  width: 80px;
  height: 80px;
  translate: -50% -50%;
  touch-action: none;
  user-select: none;
}

/* A bench has the picture on one side, and its brief and controls on the other. */

.bench {
  display: grid;
  grid-template-areas: "easel brief" "easel desk";
  grid-template-rows: auto 1fr;
  grid-template-columns: minmax(0, var(--easel-width)) clamp(21rem, 36vw, 27rem);
  justify-content: center;
  gap: 1.1rem 2.25rem;
}

.brief { grid-area: brief; display: grid; gap: 0.5rem }
.desk { grid-area: desk; display: grid; gap: 1rem; align-content: start }

.easel {
  grid-area: easel;
  position: relative;
  align-self: start;
  margin: 0;
  overflow: hidden;
  border: 1px solid var(--rule);
  border-radius: 18px;
  background: var(--backdrop);
}

.slider { display: grid; grid-template-columns: 1fr auto; gap: 0.2rem 1rem }
.slider span { grid-column: 1 }
.slider b { grid-column: 2; font-variant-numeric: tabular-nums }
.slider input { grid-column: 1 / -1; width: 100% }

.eyebrow {
  color: var(--pencil);
  font-size: 0.8rem;
  font-weight: 700;
  letter-spacing: 0.06em;
  text-transform: uppercase;
}

#brief-heading { outline: none }

/* Room for four lines, so that the main button usually stays put. In a narrow window, a long lesson
   takes a fifth and moves it down. */
@media (min-width: 50.01rem) { #brief-heading + p { min-height: 4lh } }

.brief > *, [role=tablist], [role=tabpanel] { margin: 0 }

.facts { display: grid; grid-template-columns: 1fr 1fr; gap: 0.4rem; margin: 0 }

.facts div {
  padding: 0.45rem 0.65rem;
  border: 1px solid var(--rule);
  border-radius: var(--radius);
}

.facts dt { color: var(--muted-foreground); font-size: 0.75rem }
.facts dd { margin: 0; font-weight: 700 }
.facts dd small { font-weight: 400 }
.facts :last-child dd { white-space: nowrap }

/* The rows are fixed, so that the main button stays put when the Lift box gains a second lift. */
.cut-facts { grid-template-columns: 1fr 5.5rem 6.25rem }
.cut-facts > :first-child { grid-column: span 2 }

.facts .changed {
  border-color: var(--pencil);
  background: color-mix(in srgb, var(--pencil) 12%, transparent);
}

.pair-note {
  display: flex;
  align-items: center;
  gap: 0.75rem;
  padding: 0.7rem 0.9rem;
  border-radius: var(--radius);
  background: color-mix(in srgb, var(--pencil) 9%, transparent);
  font-size: 0.9rem;
}

.pair-note p { margin: 0 }

.pair-note .photo {
  flex: none;
  width: 5.6rem;
  margin: 0;
  padding: 0.25rem;
  rotate: none;
  box-shadow: none;
}

.pair-note .photo figcaption { padding-top: 0.15rem; font-size: 0.85rem }

.desk details + details { margin-top: -1rem }
.primer dl { display: grid; grid-template-columns: auto 1fr; gap: 0.45rem 1rem; font-size: 0.9rem }
.primer dt { color: var(--foreground); font-weight: 700 }
.primer dd { margin: 0; color: var(--muted-foreground) }

.end-sliders {
  display: grid;
  grid-template-columns: 1fr 1fr;
  gap: 0.5rem 1.25rem;
  font-size: 0.85rem;
}

.photo {
  width: 11.5rem;
  margin: 0.5rem auto 0;
  padding: 0.55rem;
  background: light-dark(#ece2d3, #3a332d);
  box-shadow: 0 3px 12px #0003;
  rotate: -2deg;
}

.photo figcaption { padding-top: 0.4rem; font: italic 1rem var(--font-heading); text-align: center }

.spread { justify-content: space-between }

.ask { display: grid; grid-template-columns: auto 1fr; gap: 0.75rem; align-items: center }
.ask p { align-content: center; min-height: 2lh; margin: 0; font-size: 0.85rem }

.lengths {
  display: grid;
  gap: 0.2rem;
  margin: 0;
  padding: 1rem 0 0;
  border-top: 1px solid var(--rule);
  font-size: 0.85rem;
}

.lengths li { display: grid; grid-template-columns: 6rem 1fr 4rem; align-items: center; margin: 0 }
.lengths b { text-align: end; font-variant-numeric: tabular-nums }

.lengths .bar {
  height: 0.5rem;
  border-radius: 1rem;
  background: var(--shade);
  transition: width 0.5s;
}

.offsets { padding-top: 0.8rem; border-top: 1px solid var(--rule) }
.offsets h3 { display: flex; justify-content: space-between; margin: 0 0 0.4rem; font-size: 0.9rem }
.offsets small { font-size: 0.85rem; font-weight: 400 }
.offsets .lengths { padding: 0; border: 0 }
.offsets li { grid-template-columns: 6rem 1fr 6.2rem; --tone: var(--good) }
.offsets li.out { --tone: var(--cut) }
.offsets svg { width: 100%; height: 0.9rem }
.offsets .allowed { fill: var(--good); opacity: 0.16 }
.offsets .offset { fill: var(--tone) }
.offsets b { font-weight: 400 }
.offsets .out b { color: var(--cut); font-weight: 700 }

/* Progress */

.untried { --tone: var(--muted-foreground) }
.misjudged { --tone: var(--cut) }
.settling { --tone: var(--fair) }
.steady { --tone: var(--good) }

.hold-angles h3 { margin: 0; font: italic 700 1.15rem var(--font-heading) }
.angles { margin: 0 }
.angles li { padding-block: 0.35rem }
.angles small { white-space: normal }
.grade { color: var(--tone); font-size: 0.85rem; font-weight: 700 }

.angle-strip, .angle-strip ul {
  display: flex;
  gap: 0.3rem;
  align-items: center;
  margin: 0;
  padding: 0;
  list-style: none;
  font-size: 0.8rem;
}

.angle-strip > span { margin-inline-end: 0.15rem; color: var(--muted-foreground) }
.angle-strip ul + span { margin-inline-start: 0.7rem }

.angle-strip li {
  margin: 0;
  padding: 0.1rem 0.55rem;
  border: 1px solid var(--tone);
  border-radius: 1rem;
  color: var(--tone);
}

.angle-strip .traveling li { border-radius: 0.2rem }
.angle-strip .untried { border-style: dashed }

.angle-strip li:not(.untried) {
  background: color-mix(in srgb, var(--tone) 14%, transparent);
  font-weight: 700;
}

.history { display: grid; gap: 0.75rem; margin-top: 2rem }
.history h2 { margin: 0; font-size: 1.35rem }

h2.passed { color: var(--good) }
h2.missed { color: var(--cut) }

@media (max-width: 50rem) {
  .angle-strip { display: none }
  .salon { padding-inline: 0.75rem }
  .salon > header { padding-block: 0.6rem 0.8rem }
  .bench { display: flex; flex-direction: column; gap: 0.75rem; max-width: 34rem; margin-inline: auto }
  .easel { align-self: stretch }
  .legend { inset: 0.5rem auto auto 0.7rem; gap: 0; font-size: 0.7rem }
  .facts { font-size: 0.9rem }
  .facts div { padding-inline: 0.5rem }
  h1 { font-size: 1.25rem }
  h2 { font-size: 1.35rem }
}

/* On a tall phone, the picture stays in view while its sliders are scrolled to. */
@media (max-width: 30rem) and (min-height: 44rem) {
  .easel:has(.interactive) { position: sticky; top: 0; z-index: 1 }
  .desk :is(button, input, summary) { scroll-margin-top: 110vw }
}
