// A card ignores an old press: a pointer or a key that was already down when it opened. The whole
// rule is here, so a card has nothing to do for it.
import browser
import ./game

// This goes up whenever a card opens or closes.
var screen_number = 0

// The screen on which each pointer that's down was pressed, by the pointer's id.
var pressed_on = Map<Int, Int>()

// The same for the pointer that has just lifted. Browsers differ on the id that its click has.
var click_pressed_on: Int? = none

pub fn note_new_screen() { @screen_number += 1 }

// These listeners hear each event before any control does, even inside a dialog.
pub fn ignore_old_presses() {
  window.on_pointerdown(event => @pressed_on[event.pointer_id] = @screen_number, capture: true)
  window.on_pointercancel(event => _ = @pressed_on.swap_remove(event.pointer_id), capture: true)
  window.on_pointerup(
    event => @click_pressed_on = @pressed_on.swap_remove(event.pointer_id),
    capture: true,
  )
  window.on_click(event => ignore_old_click(event), capture: true)
  window.on_keydown(event => ignore_old_key(event), capture: true)
}

// A browser sends a tap's click to whatever is under the finger as it lifts, even a card that has
// opened since it landed. This lets a click through only on the screen where its press began.
fn ignore_old_click(click: browser.PointerEvent) {
  screen = @click_pressed_on.take() else return
  is_from_key = click.detail == 0
  if is_from_key or screen == @screen_number { return }
  click.prevent_default()
  click.stop_immediate_propagation()
}

// An old key reaches a card as repeats. Those of Space would press the button that has the focus,
// and those of Escape would close the card. Enter needs nothing, since Stet never lets its repeats
// press a control. The shortcuts, such as R, take no repeats on any screen.
fn ignore_old_key(event: browser.KeyboardEvent) {
  if game.phase != :playing and event.repeat and event.key is " " | "Escape" {
    event.prevent_default()
  }
}
