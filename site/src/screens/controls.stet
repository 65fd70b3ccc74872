// Sliders for the parts of a cut. Their ranges are the rules' own, so that they reach every cut.
import ../rules/cut {
  GuideLength, Lift, Tilt, degree_step, longest_guide, max_lift, max_tilt, shortest_guide,
}
import ./words

pub view LiftSlider(label: Str = "Lift", lift: Lift, on.slide: Lift) {
  <Slider
    label={label}
    reading="{lift}°"
    position={lift}
    low={0}
    high={max_lift}
    step={degree_step}
    on.slide={on.slide(Lift.of(value) else return)}
  />
}

pub view TiltSlider(tilt: Tilt, on.slide: Tilt) {
  <Slider
    label="Cutting line"
    reading={words.line_name(tilt)}
    position={tilt}
    low={-max_tilt}
    high={max_tilt}
    step={degree_step}
    on.slide={on.slide(Tilt.of(value) else return)}
  />
}

pub view GuideSlider(guide_cm: GuideLength, on.slide: GuideLength) {
  <Slider
    label="Guide length"
    reading="{guide_cm} cm"
    position={guide_cm}
    low={shortest_guide}
    high={longest_guide}
    on.slide={on.slide(GuideLength.of(value) else return)}
  />
}

pub view Slider(
  label: Str,
  reading: Str,
  position: Int,
  low: Int,
  high: Int,
  step: Int = 1,
  on.slide: Int,
) {
  <label class="slider">
    <span>{label}</span>
    <b aria-hidden="true">{reading}</b>
    <input
      type="range"
      aria-label={label}
      aria-valuetext={reading}
      min={low}
      max={high}
      step={step}
      value={position}
      on.input={on.slide(value)}
    />
  </label>
}
