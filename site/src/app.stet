import browser
import ./art/camera { Subject }
import ./art/scene { Scene }
import ./game
import ./input
import ./presses { ignore_old_presses }
import ./views/cab { Cab }
import ./views/menu { Menu }
import ./views/paused { Paused }
import ./views/report { Report }
import ./views/scoreboard { Scoreboard }

fn animate(canvas: HTMLCanvasElement) {
  var scene = Scene(game.round)
  var last_frame = await Window.next_frame()
  loop {
    now = await Window.next_frame()
    game.pass_time((now - last_frame) / 1000.0)
    last_frame = now
    subject = if game.phase == :menu { Subject.procession } else { Subject.road_ahead }
    scene.draw(canvas, game.round, subject, 1.0 - game.tick_share)
  }
}

view Page() {
  <main
    class="light"
    on.mount={ignore_old_presses()}
    on.keydown={input.key_down(event)}
    on.keyup={input.key_up(event)}
    on.pointerup={input.pointer_up(event)}
    on.pointercancel={input.pointer_up(event)}
    on.contextmenu={if game.phase == :playing { event.prevent_default() }}
  >
    // With a handler for moves, an element hears a pointer that's let go outside the window.
    <canvas
      id="lane"
      role="img"
      aria-label="A garbage truck on a winding lane, seen from above"
      on.pointerdown={input.pointer_down(event)}
      on.pointermove={}
      on.mount={await animate(element)}
    ></canvas>
    if game.phase == :menu {
      <Menu/>
    } else {
      <Scoreboard/>
      <Cab/>
    }
    if game.phase == :finished { <Report/> }
    if game.phase == :paused { <Paused/> }
  </main>
}
