// Puts one frame of the picture together.
import browser
import ../rules/round { Round }
import ../rules/units { to_meters }
import ../rules/week { Day }
import ./backdrop { Backdrop }
import ./brush { Pen, slab }
import ./camera { Camera, follow }
import ./palette { palette_for }
import ./road { draw_road }

// What's kept from one frame to the next.
pub type Scene { day: Day, backdrop: Backdrop = Backdrop(0.0) }

pub fn Scene.new(round: Round) -> Scene { Scene { day: round.day } }

pub fn Scene.draw(edit self, canvas: HTMLCanvasElement, round: Round) {
  pen = canvas.get_context("2d") else return
  (width, height) = (F64(canvas.client_width), F64(canvas.client_height))
  if width == 0.0 or height == 0.0 { return }

  lane = round.traffic.lane
  camera = follow(lane, to_meters(round.traffic.truck.nose), width, height)
  sharpness = fit(canvas, pen)
  if round.day != @day { self = Scene(round) }
  if @backdrop.pixels_per_meter != camera.scale * sharpness {
    @backdrop = Backdrop(camera.scale * sharpness)
  }

  pen.save()
  look_through(pen, camera)
  @backdrop.draw(pen, camera, (tile, middle) => {
    palette = palette_for(round.day)
    slab(tile, palette.grass, middle.x, middle.y, 40.0, 40.0)
    draw_road(tile, lane, palette)
  })

  pen.restore()
}

// Gives the canvas enough pixels to be sharp, and has the pen measure in CSS pixels. Returns how
// many of the one there are across the other.
pub fn fit(canvas: HTMLCanvasElement, pen: Pen) -> F64 {
  sharpness = min(window.device_pixel_ratio, 2.0)
  width = (F64(canvas.client_width) * sharpness).ceil().to_int_clamped()
  height = (F64(canvas.client_height) * sharpness).ceil().to_int_clamped()
  if canvas.width != width { canvas.width = width }
  if canvas.height != height { canvas.height = height }
  pen.set_transform(sharpness, 0, 0, sharpness, 0, 0)
  sharpness
}

fn look_through(pen: Pen, camera: Camera) {
  pen.translate(camera.width / 2.0, camera.height / 2.0)
  pen.rotate(camera.rotation())
  pen.scale(camera.scale, camera.scale)
  pen.translate(-camera.center.x, -camera.center.y)
}
