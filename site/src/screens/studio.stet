// The free cut: every control, and nothing to get right.
import ../picture/hold { Dial, Hold, lift_toward }
import ../picture/stage { Stage }
import ../rules/cut { Cut }
import ../rules/hair
import ./controls { GuideSlider, LiftSlider, TiltSlider }

var section = hair.uncut(:average)
var plan = Cut { lift: 90 }

pub view Studio() {
  <div class="bench">
    <hgroup class="brief">
      <h2>"Try any cut"</h2>
      <p>"Drag the hair to lift it."</p>
    </hgroup>
    <figure class="easel">
      <Stage
        label="The section, held at {@plan.lift}°"
        head={@section.head}
        is_interactive={true}
        on.press={@plan.lift = lift_toward(@section.head, value)}
        on.drag={@plan.lift = lift_toward(@section.head, value)}
      >
        <Hold hair={@section} cut={@plan}/>
        <Dial head={@section.head} lift={@plan.lift}/>
      </Stage>
    </figure>
    <div class="desk">
      <LiftSlider lift={@plan.lift} on.slide={@plan.lift = value}/>
      <TiltSlider tilt={@plan.tilt} on.slide={@plan.tilt = value}/>
      <GuideSlider guide_cm={@plan.guide_cm} on.slide={@plan.guide_cm = value}/>
    </div>
  </div>
}
