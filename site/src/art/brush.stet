// The pen, the colors that the pictures share, and simple shapes. Each is placed by its middle.
import browser
import math { tau }
import ../rules/geometry { Point, Pose }

pub type Pen = CanvasRenderingContext2D

// The panels get these three colors from style.css.
pub const ink = "#26302a"
pub const cream = "#fffaf0"
pub const yellow = "#ffd83d"

// A honk is written in this, on yellow.
pub const honk_red = "#b3261a"
pub const shadow = "rgb(24 44 40 / 0.24)"

// Gives the canvas enough pixels to be sharp, and has the pen measure in CSS pixels. Returns how
// many of the one there are across the other.
pub fn fit(canvas: HTMLCanvasElement, pen: Pen) -> F64 {
  sharpness = min(window.device_pixel_ratio, 2.0)
  width = (F64(canvas.client_width) * sharpness).ceil().to_int_clamped()
  height = (F64(canvas.client_height) * sharpness).ceil().to_int_clamped()
  if canvas.width != width { canvas.width = width }
  if canvas.height != height { canvas.height = height }
  pen.set_transform(sharpness, 0, 0, sharpness, 0, 0)
  sharpness
}

pub fn disc(pen: Pen, color: Str, x: F64, y: F64, radius: F64) {
  pen.fill_style = color
  pen.begin_path()
  pen.arc(x, y, radius, 0, tau)
  pen.fill()
}

pub fn slab(pen: Pen, color: Str, x: F64, y: F64, width: F64, height: F64, corner: F64 = 0.0) {
  pen.fill_style = color
  pen.begin_path()
  pen.round_rect(x - width / 2.0, y - height / 2.0, width, height, corner)
  pen.fill()
}

pub fn segment(pen: Pen, color: Str, width: F64, from: (F64, F64), to: (F64, F64)) {
  line(pen, color, width, [Point { x: from.0, y: from.1 }, Point { x: to.0, y: to.1 }])
}

pub fn line(pen: Pen, color: Str, width: F64, points: [Point]) {
  pen.stroke_style = color
  pen.line_width = width
  pen.line_cap = :round
  pen.line_join = :round
  trace_path(pen, points)
  pen.stroke()
}

pub fn polygon(pen: Pen, color: Str, points: [Point]) {
  pen.fill_style = color
  trace_path(pen, points)
  pen.fill()
}

fn trace_path(pen: Pen, points: [Point]) {
  pen.begin_path()
  for point in points { pen.line_to(point.x, point.y) }
}

pub fn write(pen: Pen, color: Str, size: Int, text: Str, x: F64, y: F64) {
  pen.font = "800 {size}px ui-rounded, 'Trebuchet MS', Arial, sans-serif"
  pen.text_align = :center
  pen.text_baseline = :middle
  pen.fill_style = color
  pen.fill_text(text, x, y)
}

// Draws with the origin at the pose, and x pointing the way that it faces.
pub fn placed(pen: Pen, pose: Pose, draw: fn()) {
  pen.save()
  pen.translate(pose.at.x, pose.at.y)
  pen.rotate(pose.heading)
  draw()
  pen.restore()
}

// Where the shadow of something this many meters tall falls.
pub fn shadow_of(pose: Pose, height: F64) -> Pose {
  Pose { ..pose, at: Point { x: pose.at.x + 0.22 * height, y: pose.at.y + 0.3 * height } }
}
