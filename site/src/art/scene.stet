// Puts one frame of the picture together.
import browser
import ../rules/advice { outlook }
import ../rules/round { Round }
import ../rules/shift { Shift }
import ../rules/spots { is_close }
import ../rules/units { to_meters }
import ../rules/traffic { Traffic }
import ./backdrop { Backdrop, tile_reach }
import ./bins { draw_bins }
import ./brush { Pen, fit, placed }
import ./cars { draw_blinker, draw_car }
import ./countryside { Countryside, countryside_for }
import ./effects { draw_confetti, draw_fog, draw_voices, draw_wave }
import ./face { draw_mood }
import ./figures { age_of, car_figures, lagging, oncoming_poses, truck_pose }
import ./garbage_truck { draw_truck }
import ./camera { Camera, Subject, follow }
import ./guides { draw_good_spots, draw_sight }
import ./palette { palette_for, season_of }
import ./road { draw_finish_line }
import ./scenery { draw_scenery }

// What's kept from one frame to the next.
pub type Scene { shift: Shift, land: Countryside, backdrop: Backdrop = Backdrop(0.0) }

pub fn Scene.new(round: Round) -> Scene {
  Scene { shift: round.shift, land: countryside_for(round) }
}

pub fn Scene.draw(edit self, canvas: HTMLCanvasElement, round: Round, subject: Subject, lag: F64) {
  pen = canvas.get_context("2d") else return
  (width, height) = (F64(canvas.client_width), F64(canvas.client_height))
  if width == 0.0 or height == 0.0 { return }

  // Nothing shows while the graphics are being reset. Some browsers can't say whether they are.
  if (pen.is_context_lost() catch _ { false }) { return }

  lane = round.traffic.lane
  camera = follow(
    lane,
    lagging(round.traffic.truck.nose, round.traffic.truck.speed, lag),
    width,
    height,
    subject: subject,
  )
  sharpness = fit(canvas, pen)
  if round.shift != @shift { self = Scene(round) }
  if @backdrop.pixels_per_meter != camera.scale * sharpness {
    @backdrop = Backdrop(camera.scale * sharpness)
  }

  pen.save()
  look_through(pen, camera)
  @backdrop.draw(pen, camera, (tile, middle) => {
    draw_scenery(tile, @land, lane, palette_for(season_of(round.shift)), middle, tile_reach)
    draw_finish_line(tile, lane.pose(to_meters(round.finish_line())))
  })

  draw_guides(pen, round, lag)
  draw_vehicles(pen, round.traffic, lag)
  draw_bins(pen, round, lag)
  draw_confetti(pen, round, lag)
  pen.restore()
  draw_overlay(pen, round, camera, lag)
}

fn draw_overlay(pen: Pen, round: Round, camera: Camera, lag: F64) {
  if round.route.is_foggy() {
    draw_fog(pen, camera, truck_pose(round.traffic, lag).at, F64(round.route.visibility))
  }

  figures = car_figures(round.traffic, lag)
  for figure in figures {
    if figure.place == :queuing {
      draw_mood(pen, figure.car, camera.beside(figure.pose), camera.label_size())
    }
  }

  draw_voices(pen, round, figures, camera, lag)
  draw_wave(pen, round, camera, lag)
}

fn draw_guides(pen: Pen, round: Round, lag: F64) {
  traffic = round.traffic
  if traffic.queue.first() is some(driver) {
    draw_good_spots(pen, traffic, driver, round.finish_line())
  }

  if outlook(traffic) is some(view) and is_close(traffic, view.driver) {
    draw_sight(pen, traffic.lane, view, lag)
  }
}

fn draw_vehicles(pen: Pen, traffic: Traffic, lag: F64) {
  seconds = age_of(0, traffic, lag)
  for number, pose in oncoming_poses(traffic, lag) {
    draw_car(pen, :commuter, number + 2, pose, seconds)
  }

  for figure in car_figures(traffic, lag) {
    draw_car(pen, figure.car.kind, figure.car.number, figure.pose, seconds)
    if figure.place != :passing { continue }
    corner = to_meters(figure.car.kind.length) / 2.0 - 0.2
    placed(pen, figure.pose, () => {
      for x in [-corner, corner] { draw_blinker(pen, x, -0.9, seconds) }
    })
  }

  draw_truck(pen, truck_pose(traffic, lag), traffic.truck.tuck > 0, seconds)
}

fn look_through(pen: Pen, camera: Camera) {
  pen.translate(camera.width / 2.0, camera.height / 2.0)
  pen.rotate(camera.rotation())
  pen.scale(camera.scale, camera.scale)
  pen.translate(-camera.center.x, -camera.center.y)
}
