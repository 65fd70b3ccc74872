/* The side view. One unit is a millimeter. */

.stage { display: block; width: 100%; user-select: none }
.stage.interactive { cursor: crosshair; touch-action: none }
.stage polyline { fill: none; stroke-linejoin: round }
.stage text { text-anchor: middle; dominant-baseline: central }

.mannequin { stroke-linecap: round; stroke-linejoin: round }
.mannequin .skin { fill: #ebc7a8; stroke: #c99c7a; stroke-width: 1 }
.mannequin .shade { fill: #dcb08e }
.mannequin .blush { fill: #e58f7a; opacity: 0.22 }
.mannequin .lips { fill: #c4645c }
.mannequin .stand { fill: light-dark(#d9cdbd, #4a423b) }
.mannequin .pinned { fill: light-dark(#4b3229, #5b4034) }
.mannequin .pin { stroke: var(--pencil); stroke-width: 3.5 }
.mannequin .combing { fill: none; stroke: #7a5847; stroke-width: 1.1 }
.mannequin .feature { fill: none; stroke: #4b3229; stroke-width: 1.8 }
.mannequin .crease { fill: none; stroke: #c99c7a; stroke-width: 1.4 }

.strand-0 { --shade: #e9b365 }
.strand-1 { --shade: #e19f52 }
.strand-2 { --shade: #d68a43 }
.strand-3 { --shade: #c87538 }
.strand-4 { --shade: #b76231 }
.strand-5 { --shade: #a4512c }
.strand-6 { --shade: #8f4329 }

.lock { --dark: color-mix(in srgb, var(--shade) 68%, #2a1208) }
.lock .edge { stroke: var(--dark); stroke-width: 6.6 }
.lock .body { stroke: var(--shade); stroke-width: 5.6 }
.lock .fibers { stroke: color-mix(in srgb, var(--shade) 72%, white); stroke-width: 2.6 }
.lock .core { stroke: var(--shade); stroke-width: 1.6 }
.lock .root { fill: var(--shade) }
.veil { stroke: var(--shade); stroke-width: 1.5; opacity: 0.45 }
.offcut { stroke: var(--shade); stroke-width: 5.6; opacity: 0.18 }

/* A dash every 50 mm makes a ruler of a strand. */
.ruler {
  stroke: #2a1208;
  stroke-width: 6.6;
  stroke-dasharray: 1.2 48.8;
  stroke-dashoffset: 1.2;
  opacity: 0.6;
}

.cutting-line { stroke: var(--cut); stroke-width: 1.8; stroke-dasharray: 6 3.5 }
.traveling .cutting-line { stroke-width: 2.2; stroke-dasharray: none }
.cutting .blade { fill: #c3c9cf; stroke: #5c666f; stroke-width: 0.8; stroke-linejoin: round }
.cutting .finger-ring { fill: none; stroke: var(--cut); stroke-width: 2.6 }
.cutting .screw { fill: #39424a }

.dial line { stroke: var(--muted-foreground); stroke-width: 0.7; opacity: 0.5 }
.dial .major { stroke-width: 1.4 }
.scalp-angle { stroke: var(--foreground); stroke-width: 1.4 }
.scalp-angle path { fill: var(--backdrop); fill-opacity: 0.7 }
.dial .reading circle { fill: var(--foreground) }
.dial .reading text { fill: var(--backdrop); font-size: 13px; font-weight: 700 }

.outline { stroke: var(--ink); fill: var(--backdrop) }
.outline .thread { stroke-width: 1.3 }
.outline .hem { stroke-width: 1.8 }
.outline .tip { stroke-width: 1.8 }
.outline.preview { --ink: var(--pencil); opacity: 0.85 }
.outline.target, .outline.sketch { --ink: var(--pencil) }
.outline.sketch .tip { r: 4.6px }
.outline.sketch .tip { cursor: grab }
.outline.sketch .tip.strand-3 { fill: var(--ink); cursor: not-allowed }

.lane { stroke: var(--pencil); stroke-width: 0.9; stroke-dasharray: 1 2.5 }
.pad .ruler { stroke: var(--pencil); stroke-width: 5.5; opacity: 1 }
.trace { stroke: var(--pencil); stroke-width: 1; stroke-linecap: round; opacity: 0.6 }

.photo svg { display: block; background: var(--backdrop) }
.photo polyline { fill: none }
.photo .ruler { display: none }

.outline.expected { --ink: var(--pencil) }
.gap { stroke: var(--cut); stroke-width: 2.2 }
.gap-halo { stroke: var(--backdrop); stroke-width: 3.8 }
.settled { animation: appear 0.4s }
@keyframes appear { from { opacity: 0 } }

.outline.earlier { --ink: light-dark(#7b6fa8, #b3a6e6) }
.outline.earlier .hem { stroke-dasharray: 3 2.5 }
.outline.earlier .tip { r: 2px; fill: var(--ink) }

.legend {
  position: absolute;
  inset: 0.9rem auto auto 1rem;
  display: grid;
  gap: 0.15rem;
  margin: 0;
  color: var(--muted-foreground);
  font-size: 0.8rem;
  pointer-events: none;
}

.legend span { display: flex; align-items: center; gap: 0.5rem }
.legend span::before { content: ""; box-sizing: border-box; width: 0.8rem }
.key-dots::before { height: 0.8rem; border: 2px solid var(--pencil); border-radius: 50% }
.key-earlier::before { border-top: 2px dashed light-dark(#7b6fa8, #b3a6e6) }

.key-ruler::before {
  height: 0.45rem;
  background: linear-gradient(90deg, #d68a43 42%, #4b3229 0 58%, #d68a43 0);
}

.wedge path {
  fill: color-mix(in srgb, var(--tone) 18%, var(--backdrop));
  stroke: var(--tone);
  stroke-width: 1.2;
  stroke-linejoin: round;
}

.wedge.untried path { fill: none; stroke-dasharray: 3 3 }
.wedge text { fill: var(--tone) }
.wedge .angle { font: 700 22px var(--font-heading) }
.wedge .score { font-size: 13px }
.wedge.traveling path { stroke-width: 3 }
.ring-name { fill: var(--foreground); font: italic 700 21px var(--font-heading) }
