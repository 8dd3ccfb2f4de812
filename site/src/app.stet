import browser
import ./art/scene { Scene }
import ./game

fn animate(canvas: HTMLCanvasElement) {
  var scene = Scene(game.round)
  var last_frame = await Window.next_frame()
  loop {
    now = await Window.next_frame()
    game.pass_time((now - last_frame) / 1000.0)
    last_frame = now
    scene.draw(canvas, game.round, 1.0 - game.tick_share)
  }
}

view Page() {
  <main>
    <canvas
      id="lane"
      role="img"
      aria-label="A winding lane"
      on.mount={await animate(element)}
    ></canvas>
  </main>
}
