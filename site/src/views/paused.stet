import widgets/dialog
import widgets/shortcuts
import ../game
import ../input

pub view Paused() {
  <dialog.AlertDialog
    aria-label="Paused"
    on.close={game.resume()}
    on.keydown={input.key_down_on_pause_card(event)}
  >
    <h2>"Tea break"</h2>
    <p>"The clock has stopped, and so has everyone behind you."</p>
    <details>
      <summary>"Keyboard shortcuts"</summary>
      <shortcuts.Sheet commands={input.commands}/>
    </details>
    <footer>
      <button class="ghost" on.click={game.back_to_menu()}>"Menu"</button>
      <button on.click={game.start()}>"Start again"</button>
      <button class="primary" autofocus on.click={game.resume()}>"Carry on"</button>
    </footer>
  </dialog.AlertDialog>
}
