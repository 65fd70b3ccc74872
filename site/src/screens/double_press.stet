// Makes a double click or tap count once, on a button that gives way to something else. Stet keeps
// the second press off other buttons, but a slider or the picture acts as soon as it's touched.
//
// Make any such button a ShieldedButton. It raises the shield, which covers the spot for half a
// second. A slower double click is caught by the slider itself, which is a ShieldedInput.
import ../rules/plane { Point, point }
import ./brief

// The button goes away once it's pressed, so the focus moves to the element whose id is `focus`.
// That's the heading that says what's new, unless another is given.
pub view ShieldedButton(focus: Str = brief.heading_id, on.press, children: view(), ...button) {
  <button
    ...
    on.click={
      raise_shield(event)
      on.press()
      Window.focus(focus)
    }
  >
    children()
  </button>
}

// Where in the window the button was pressed, while the shield is up.
var spot: Point? = none

action raise_shield(click: PointerEvent) {
  restart if running

  // A click that comes from a key has no place.
  @spot = if click.click_count > 0 { point(click.client_x, click.client_y) } else { none }
  await sleep(500ms)
  @spot = none
}

pub view Shield() {
  at = @spot else return

  // The focus stays where the button sent it, and a finger that outstays the shield slides nothing.
  <div
    class="shield"
    style.left="{at.x}px"
    style.top="{at.y}px"
    on.pointerdown={event.prevent_default()}
  ></div>
}

// A mouse can be set to take a double click so slow that its second half outlasts the shield. If
// that's the first press that an input has had, the first half was on whatever it replaced, so the
// input ignores it.
pub view ShieldedInput(...input) {
  // This needs no reset. An input that takes a button's place is a new one, and starts unpressed,
  // and one that has been pressed was here for the whole of any later double click.
  var has_been_pressed = false

  <input
    ...
    on.mousedown={
      if event.click_count > 1 and not @has_been_pressed {
        event.prevent_default()
      } else {
        @has_been_pressed = true
      }
    }
  />
}
