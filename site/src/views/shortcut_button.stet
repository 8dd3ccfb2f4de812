// A button that does what a shortcut's key does. A second finger makes no click, so it acts as a
// pointer lands.
import ../input { Shortcut }

pub view ShortcutButton(shortcut: Shortcut, children: view(), ...button) {
  <button
    ...
    on.pointerdown={
      // This leaves the focus where it is, since Enter may be holding the big button.
      event.prevent_default()
      if event.button == 0 { input.run(shortcut) }
    }
    on.click={
      // Only a click from a key or a screen reader has had no pointer to act for it.
      if event.click_count == 0 { input.run(shortcut) }
    }
  >
    children()
  </button>
}
