// Honks, thanks, waves, confetti and fog. Each is worked out from the round's events and its clock,
// so there's nothing here to update or to reset.
import browser
import math { tau }
import ../rules/car { Car, Kind }
import ../rules/geometry { Point, Pose }
import ../rules/round { Round }
import ../rules/units { to_meters }
import ./brush { Pen, cream, honk_red, ink, line, placed, polygon, slab, write, yellow }
import ./camera { Camera }
import ./figures { Figure, age_of, ease, truck_pose }
import ./garbage_truck { cab_window, draw_arm }
import ./panels { bubble_side, layout_for }

const shout_seconds = 1.1
const thanks_seconds = 1.3
const wave_seconds = 1.1
const confetti_seconds = 5.0
const confetti_colors: List<Text> = ["#f0699b", "#ffffff", yellow, "#8fd3ff", "#c3a2ff"]

// Each kind's honk, and its thanks.
table voice(kind: Kind) -> (Str, Str) {
  :commuter    => ("HONK!", "Thanks!")
  :roadster    => ("BEEP!", "Ciao!")
  :van         => ("HONK!", "Cheers!")
  :tractor     => ("PARP!", "Ta!")
  :wedding_car => ("AWOOGA!", "We do!")
  :guest       => ("TOOT!", "Woo!")
  :wedding_bus => ("BWAAP!", "Hooray!")
}

// These are drawn in pixels, so that they're upright and legible on any screen.
pub fn draw_voices(pen: Pen, round: Round, figures: [Figure], camera: Camera, lag: F64) {
  for event in round.events {
    age = age_of(event.tick, round.traffic, lag)
    if age > max(shout_seconds, thanks_seconds) { continue }
    match event.what {
      :honked(car) => {
        at = shout_spot(camera, pose_of(car, figures))
        tilted = Pose { at, heading: 0.12 * F64(event.tick % 3 - 1) }
        pop_up(pen, camera, tilted, age / shout_seconds, () => draw_shout(pen, voice(car.kind).0))
      }
      :passed(car) => {
        at = camera.beside(pose_of(car, figures), pixels: 36.0)
        say(pen, camera, voice(car.kind).1, at, age / thanks_seconds)
      }
      :collected(_) | :waved => {}
    }
  }
}

fn pose_of(car: Car, figures: [Figure]) -> Pose {
  figures.first_where(figure => figure.car.number == car.number)?.pose else panic("no car is lost")
}

// The arm and the bubble of the latest wave. These are drawn in pixels too.
pub fn draw_wave(pen: Pen, round: Round, camera: Camera, lag: F64) {
  wave = round.events.last_where(event => event.what == :waved) else return
  progress = age_of(wave.tick, round.traffic, lag) / wave_seconds
  if progress >= 1.0 { return }

  truck = truck_pose(round.traffic, lag)
  shoulder = Pose {
    at: camera.to_screen(cab_window(truck)),
    heading: truck.heading + camera.rotation(),
  }

  say(pen, camera, "Come on!", call_spot(camera, truck), progress)
  pop_up(pen, camera, shoulder, progress, () => draw_arm(pen, progress))
}

// The crew's bubble is on the hedge's side of the cab. It's wider than it's tall, so it needs more
// room where the road runs up the screen.
pub fn call_spot(camera: Camera, truck: Pose) -> Point {
  pixels = 20.0 + 28.0 * (truck.heading + camera.rotation()).sin().abs()
  clear_of_panels(camera, camera.beside(truck.moved(forward: 3.0), pixels: pixels))
}

// A honk from the far end of the queue shows at the edge of the screen, clear of the panels.
pub fn shout_spot(camera: Camera, car: Pose) -> Point {
  clear_of_panels(camera, camera.to_screen(car.moved(right: -4.0 - 22.0 / camera.scale).at))
}

fn clear_of_panels(camera: Camera, spot: Point) -> Point {
  layout = layout_for(camera.width, camera.height)
  Point {
    x: max(bubble_side, min(spot.x, camera.width - bubble_side)),
    y: max(layout.bubble_top, min(spot.y, camera.height - layout.bubble_bottom)),
  }
}

fn say(pen: Pen, camera: Camera, words: Str, at: Point, progress: F64) {
  pop_up(pen, camera, Pose { at, heading: 0.0 }, progress, () => draw_bubble(pen, words))
}

// Grows as `progress` leaves 0, and shrinks away as it nears 1.
fn pop_up(pen: Pen, camera: Camera, pose: Pose, progress: F64, draw: fn()) {
  size = camera.label_size() * ease(progress * 9.0) * ease((1.0 - progress) * 7.0)
  placed(pen, pose, () => {
    pen.scale(size, size)
    draw()
  })
}

fn draw_shout(pen: Pen, word: Str) {
  half_width = 20.0 + 5.5 * F64(word.size)
  burst = List.filled_by(25, i => {
    (angle, reach) = (tau * F64(i) / 24.0, if i % 2 == 0 { 1.0 } else { 0.74 })
    Point { x: half_width * reach * angle.cos(), y: 26.0 * reach * angle.sin() }
  })

  polygon(pen, yellow, burst)
  line(pen, ink, 2.0, burst)
  write(pen, honk_red, 15, word, 0.0, 1.0)
}

fn draw_bubble(pen: Pen, word: Str) {
  width = 20.0 + 7.0 * F64(word.size)
  slab(pen, ink, 0.0, 0.0, width + 3.0, 27.0, corner: 13.5)
  slab(pen, cream, 0.0, 0.0, width, 24.0, corner: 12.0)
  write(pen, ink, 13, word, 0.0, 1.0)
}

// The wedding party throws confetti as it gets past.
pub fn draw_confetti(pen: Pen, round: Round, lag: F64) {
  for event in round.events {
    :passed(car) = event.what else continue
    age = age_of(event.tick, round.traffic, lag)
    if car.kind is :wedding_car | :guest | :wedding_bus and 0.0 < age < confetti_seconds {
      draw_handful(pen, round.traffic.lane.pose(to_meters(car.tail())), age, F64(car.number))
    }
  }
}

fn draw_handful(pen: Pen, thrown: Pose, age: F64, seed: F64) {
  spread = 1.0 - (-2.2 * age).exp()
  size = 0.5 * ease(confetti_seconds - age)
  middle = thrown.moved(forward: 5.0 * spread).at
  for piece in 0..45 {
    // Turning by the golden angle scatters the pieces evenly.
    flight = Pose { at: middle, heading: 2.4 * F64(piece) + seed }.moved(
      forward: 1.3 * F64(piece).sqrt() * spread
    )
    color = confetti_colors[piece % confetti_colors.size]
    placed(
      pen,
      Pose { ..flight, heading: flight.heading + 9.0 * spread },
      () => slab(pen, color, 0.0, 0.0, size, 0.55 * size),
    )
  }
}

// The fog closes in this many meters from the truck. It's drawn in pixels.
pub fn draw_fog(pen: Pen, camera: Camera, truck: Point, meters: F64) {
  (at, radius) = (camera.to_screen(truck), meters * camera.scale)
  fog = pen.create_radial_gradient(at.x, at.y, 0.3 * radius, at.x, at.y, 1.1 * radius)
  fog.add_color_stop(0, "rgb(226 234 232 / 0.1)")
  fog.add_color_stop(1, "rgb(226 234 232 / 0.9)")
  pen.fill_style = fog
  pen.fill_rect(0, 0, camera.width, camera.height)
}
