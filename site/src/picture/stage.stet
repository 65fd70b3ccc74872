// The frame that every side view is drawn in. It turns the pointer's pixels into millimeters.
import ../rules/head { Head }
import ../rules/plane { Point, point }
import ./mannequin { Mannequin }

const left = -125.0
const top = -268.0
const width = 505.0
const height = 556.0

// One pointer is followed at a time. A drag ends in `on.release`, or in `on.interrupt` if the
// browser takes it away.
pub view Stage(
  label: Str,
  head: Head,
  is_interactive: Bool = false,
  on.press: Point,
  on.drag: Point,
  on.release,
  on.interrupt,
  children: view(),
) {
  var pointer: Int? = none

  <svg
    class="stage"
    class.interactive={is_interactive}
    viewBox="{left} {top} {width} {height}"
    role="img"
    aria-label={label}
    on.pointerdown={
      if not is_interactive or event.button != 0 or (@pointer else event.id) != event.id { return }
      @pointer = event.id
      on.press(place(event))
    }
    on.pointermove={if @pointer == event.id { on.drag(place(event)) }}
    on.pointerup={
      if @pointer != event.id { return }
      @pointer = none
      on.release()
    }
    on.pointercancel={
      if @pointer != event.id { return }
      @pointer = none
      on.interrupt()
    }
  >
    <Mannequin head={head}/>
    children()
  </svg>
}

fn place(event: PointerEvent) -> Point {
  point(left, top) + point(event.x, event.y) * (width / event.width)
}
