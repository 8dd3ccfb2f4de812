// Turns keys and pointers into moves in the game.
import widgets/shortcuts { Command, Listener }
import ./game
import ./sound

pub type Shortcut = wave | pause | restart | mute

pub const commands: List<Command<Shortcut>> = [
  Command { id: Shortcut.wave, label: "Wave on", keys: "w" },
  Command { id: Shortcut.pause, label: "Pause", keys: "escape" },
  Command { id: Shortcut.restart, label: "Start again", keys: "r" },
  Command { id: Shortcut.mute, label: "Mute", keys: "m" },
]

var listener = Listener()

fn is_hold_key(event: KeyEvent) -> Bool { event.key == " " or event.key == "ArrowDown" }

pub fn key_down(event: KeyEvent) {
  if game.phase != :playing { return }
  if is_hold_key(event) { hold_key(event) } else { run_shortcut(event) }
}

// The shortcuts work on the pause card too, but for Escape. The browser closes the card on that,
// which it wouldn't do if the key had been taken as the shortcut for Pause.
pub fn key_down_on_pause_card(event: KeyEvent) {
  if event.key != "Escape" { run_shortcut(event) }
}

fn run_shortcut(event: KeyEvent) {
  if event.repeat { return }
  if @listener.press(event, commands) is some(shortcut) { run(shortcut) }
}

pub fn run(shortcut: Shortcut) {
  match shortcut {
    :wave => game.wave()
    :pause => game.pause()
    :restart => game.start()
    :mute => sound.toggle()
  }
}

pub fn hold_key(event: KeyEvent) {
  event.prevent_default()
  game.hold(:key(event.code))
}

pub fn key_up(event: KeyEvent) {
  // Letting go of the space bar would otherwise click whichever button has the focus.
  if game.phase == :playing and is_hold_key(event) { event.prevent_default() }
  game.release(:key(event.code))
}

pub fn pointer_down(event: PointerEvent) {
  if event.button == 0 { game.hold(:pointer(event.id)) }
}

pub fn pointer_up(event: PointerEvent) { game.release(:pointer(event.id)) }
