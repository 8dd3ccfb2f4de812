// A driver's face, whose smile fades as the ring around it runs down. It's measured in pixels from
// its middle, and `calm` is the share of their patience that's left. The scoreboard's row of faces,
// in views/faces.stet, has the same color and mouth.
import browser
import math { tau }
import ../rules/car { Car }
import ../rules/geometry { Point, Pose }
import ./brush { Pen, cream, disc, ink, line, placed }

// The hue, saturation and lightness. These aren't a text, since markup can't take one as a color.
pub fn face_color(calm: F64) -> (F64, Int, Int) { (4.0 + 110.0 * calm, 90, 64) }

// The mouth is a parabola, and `across` goes from -1 at its left corner to 1 at its right.
pub fn mouth_at(calm: F64, across: F64) -> Point {
  smile = 2.0 * calm - 1.0
  Point { x: 3.8 * across, y: 3.6 + smile * (1.2 - 2.4 * across * across) }
}

pub fn draw_mood(pen: Pen, car: Car, at: Point, size: F64) {
  placed(pen, Pose { at, heading: 0.0 }, () => {
    pen.scale(size, size)
    draw_face(pen, F64(car.patience_left()) / F64(car.kind.patience))
  })
}

fn draw_face(pen: Pen, calm: F64) {
  disc(pen, ink, 0.0, 0.0, 13.0)
  pen.stroke_style = cream
  pen.line_width = 2.2
  pen.begin_path()
  pen.arc(0.0, 0.0, 11.0, -tau / 4.0, tau * (calm - 0.25))
  pen.stroke()

  (hue, saturation, lightness) = face_color(calm)
  disc(pen, "hsl({hue} {saturation}% {lightness}%)", 0.0, 0.0, 9.0)
  for x in [-3.0, 3.0] { disc(pen, ink, x, -2.2, 1.25) }
  line(pen, ink, 1.5, [-1.0, -0.5, 0.0, 0.5, 1.0].map(across => mouth_at(calm, across)))
}
