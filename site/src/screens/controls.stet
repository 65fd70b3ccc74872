// Sliders for the parts of a cut. Their ranges are the rules' own, so that they reach every cut.
import ../rules/cut {
  GuideLength, Hold, Lift, Tilt, degree_step, longest_guide, max_tilt, shortest_guide,
}
import ./double_press { ShieldedInput }
import ./words

pub view LiftSlider(hold: Hold, lift: Lift, on.slide: Lift) {
  <Slider
    label="Lift"
    reading="{lift}°"
    position={lift}
    low={hold.lowest}
    high={hold.highest}
    step={degree_step}
    on.slide={on.slide(Lift.of(value) else return)}
  />
}

pub view TiltSlider(tilt: Tilt, is_locked: Bool, on.slide: Tilt) {
  <Slider
    label="Cutting line"
    reading={words.line_name(tilt) + (if is_locked { ", locked" } else { "" })}
    position={tilt}
    low={-max_tilt}
    high={max_tilt}
    is_locked={is_locked}
    step={degree_step}
    on.slide={on.slide(Tilt.of(value) else return)}
  />
}

pub view GuideSlider(guide_cm: GuideLength, on.slide: GuideLength) {
  <Slider
    label="Guide length"
    reading="{guide_cm} cm"
    position={guide_cm}
    low={shortest_guide}
    high={longest_guide}
    on.slide={on.slide(GuideLength.of(value) else return)}
  />
}

pub view Slider(
  label: Str,
  reading: Str,
  position: Int,
  low: Int,
  high: Int,
  step: Int = 1,
  is_locked: Bool = false,
  on.slide: Int,
) {
  <label class="slider">
    <span>{label}</span>
    <b aria-hidden="true">{reading}</b>
    <ShieldedInput
      type="range"
      aria-label={label}
      aria-valuetext={reading}
      min={low}
      max={high}
      step={step}
      value={position}
      disabled={is_locked}
      on.input={on.slide(value)}
    />
  </label>
}
