// Takes the rest of a double click or tap on a button that has just given way to something else.
// Stet keeps that off other buttons, but a slider or the picture acts as soon as it's touched.
import ../rules/plane { Point, point }

// Where in the window the button was pressed.
var spot: Point? = none

pub action raise(click: PointerEvent) {
  restart if running

  // A click that comes from a key has no place.
  @spot = if click.click_count > 0 { point(click.client_x, click.client_y) } else { none }
  await sleep(500ms)
  @spot = none
}

pub view Shield() {
  at = @spot else return

  // The focus stays where the button sent it, and a finger that outstays the shield slides nothing.
  <div
    class="shield"
    style.left="{at.x}px"
    style.top="{at.y}px"
    on.pointerdown={event.prevent_default()}
  ></div>
}
