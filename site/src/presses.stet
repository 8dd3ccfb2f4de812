// A browser sends a tap's click to whatever is under the finger as it lifts, even a card that has
// opened since it landed. This lets a click through only on the screen where its press began.
import browser
import ./game

// The screen on which each pointer that's down was pressed, by the pointer's id.
var pressed_on = Map<Int, Int>()

// The same for the pointer that has just lifted. Browsers differ on the id that its click has.
var click_pressed_on: Int? = none

// These listeners hear each event before any control does.
pub fn drop_stale_clicks() {
  window.on_pointerdown(event => @pressed_on[event.pointer_id] = game.screen_number, capture: true)
  window.on_pointercancel(event => _ = @pressed_on.swap_remove(event.pointer_id), capture: true)
  window.on_pointerup(
    event => @click_pressed_on = @pressed_on.swap_remove(event.pointer_id),
    capture: true,
  )
  window.on_click(event => drop_if_stale(event), capture: true)
}

fn drop_if_stale(click: browser.PointerEvent) {
  screen = @click_pressed_on.take() else return
  is_from_key = click.detail == 0
  if is_from_key or screen == game.screen_number { return }
  click.prevent_default()
  click.stop_immediate_propagation()
}
