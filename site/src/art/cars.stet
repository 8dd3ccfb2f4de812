// The cars, seen from above. Each is drawn in meters, around its middle and facing along x.
import browser
import ../rules/car { Kind }
import ../rules/geometry { Pose }
import ../rules/units { to_meters }
import ./brush { Pen, cream, disc, ink, placed, segment, shadow, shadow_of, slab }

pub const glass = "#27424f"
pub const ribbon = "#f0699b"
const sheen = "rgb(255 255 255 / 0.2)"
pub const sides = [-1.0, 1.0]

const everyday_paints: List<Text> = ["#3f86d4", "#f0a23a", "#45b3b0", "#8a6fcf", "#c9d2d8"]
const party_paints: List<Text> = ["#ffc9dc", "#c9e6ff", "#e2d1ff", "#fff0b3"]

pub table width_of(kind: Kind) -> F64 {
  :tractor or :wedding_bus => 2.5
  :van                     => 2.3
  else                     => 2.1
}

// The number picks the paint.
pub fn draw_car(pen: Pen, kind: Kind, number: Int, pose: Pose, seconds: F64) {
  (length, width) = (to_meters(kind.length), width_of(kind))
  placed(pen, shadow_of(pose, 1.3), () => slab(pen, shadow, 0.0, 0.0, length, width, corner: 0.7))
  placed(pen, pose, () => match kind {
    :commuter => hatchback(pen, everyday_paints[number % everyday_paints.size], length)
    :roadster => roadster(pen, seconds)
    :van => van(pen)
    :tractor => tractor(pen)
    :wedding_car => wedding_car(pen, seconds)
    :guest => guest(pen, number, seconds)
    :wedding_bus => wedding_bus(pen)
  })
}

// A flashing amber lamp.
pub fn draw_blinker(pen: Pen, x: F64, y: F64, seconds: F64) {
  if (seconds * 2.5).floor_mod(1.0) > 0.55 { return }
  disc(pen, "rgb(255 190 40 / 0.4)", x, y, 0.65)
  disc(pen, "#ffc933", x, y, 0.28)
}

fn body(pen: Pen, paint: Str, length: F64, width: F64, corner: F64) {
  for end in sides {
    slab(pen, ink, end * (length / 2.0 - 0.95), 0.0, 0.8, width + 0.16, corner: 0.15)
  }

  slab(pen, paint, 0.0, 0.0, length, width, corner: corner)
  for side in sides {
    y = side * (width / 2.0 - 0.5)
    slab(pen, "#fff6c9", length / 2.0 - 0.17, y, 0.24, 0.44, corner: 0.1)
    slab(pen, "#b9281e", 0.13 - length / 2.0, y, 0.18, 0.44, corner: 0.08)
  }
}

fn cabin(pen: Pen, paint: Str, x: F64, length: F64) {
  slab(pen, glass, x, 0.0, length, 1.8, corner: 0.5)
  slab(pen, paint, x - 0.12, 0.0, length - 1.05, 1.56, corner: 0.25)
  slab(pen, sheen, x - 0.12, 0.0, length - 1.05, 1.56, corner: 0.25)
}

fn hatchback(pen: Pen, paint: Str, length: F64) {
  body(pen, paint, length, 2.1, 0.7)
  cabin(pen, paint, -0.3, 2.6)
}

fn roadster(pen: Pen, seconds: F64) {
  body(pen, "#e23b30", 4.2, 2.0, 0.85)
  slab(pen, cream, 0.0, 0.0, 4.1, 0.34)
  slab(pen, "#5b3626", -0.4, 0.0, 1.4, 1.55, corner: 0.35)
  slab(pen, "#bfe6f2", 0.42, 0.0, 0.3, 1.6, corner: 0.14)
  segment(pen, "#ffe14d", 0.2, (-0.5, -0.36), (-1.7, -0.4 + 0.22 * (seconds * 13.0).sin()))
  disc(pen, "#f2c29b", -0.35, -0.36, 0.32)
}

fn van(pen: Pen) {
  body(pen, "#f5c933", 5.2, 2.3, 0.5)
  slab(pen, glass, 1.4, 0.0, 0.9, 2.0, corner: 0.3)
  slab(pen, "#fbde6e", -0.6, 0.0, 3.7, 2.05, corner: 0.2)
  slab(pen, "#a9713d", -0.7, 0.0, 1.2, 1.1, corner: 0.1)
  slab(pen, "#ecd2a4", -0.7, 0.0, 1.2, 0.24)
}

fn tractor(pen: Pen) {
  // The trailer is stacked with bales.
  slab(pen, ink, -2.2, 0.0, 1.0, 2.6, corner: 0.2)
  slab(pen, ink, 0.1, 0.0, 1.4, 0.25)
  slab(pen, "#84562f", -2.1, 0.0, 3.8, 2.3, corner: 0.15)
  for x in [-3.3, -2.1, -0.9] {
    for side in sides {
      slab(pen, "#f2cf66", x, side * 0.53, 1.08, 0.94, corner: 0.16)
      slab(pen, "#cfa33f", x, side * 0.53, 0.12, 0.94)
    }
  }

  slab(pen, ink, 1.3, 0.0, 1.8, 2.5, corner: 0.3)
  slab(pen, ink, 3.35, 0.0, 1.0, 2.0, corner: 0.25)
  slab(pen, "#d9472b", 2.8, 0.0, 2.4, 1.15, corner: 0.35)
  slab(pen, "#d9472b", 1.3, 0.0, 1.5, 1.9, corner: 0.25)
  slab(pen, glass, 1.5, 0.0, 1.6, 1.4, corner: 0.25)
  slab(pen, cream, 1.35, 0.0, 1.25, 1.3, corner: 0.25)
  disc(pen, ink, 2.9, 0.3, 0.17)
}

fn wedding_car(pen: Pen, seconds: F64) {
  // Tin cans rattle along behind it.
  for can in [-1.0, 0.0, 1.0] {
    (x, y) = (can.abs() * 0.4 - 4.1, can * 0.65 + 0.14 * (seconds * 11.0 + can * 2.0).sin())
    segment(pen, cream, 0.06, (-2.5, can * 0.3), (x, y))
    slab(pen, "#dfe5e8", x, y, 0.46, 0.3, corner: 0.08)
  }

  body(pen, cream, 5.2, 2.1, 0.85)
  cabin(pen, cream, -0.65, 2.7)
  bonnet_ribbon(pen, 2.5, 0.7)
  for side in sides { segment(pen, ribbon, 0.5, (-1.0, 0.0), (-0.65, side * 0.26)) }
}

fn guest(pen: Pen, number: Int, seconds: F64) {
  hatchback(pen, party_paints[number % party_paints.size], 4.0)
  bonnet_ribbon(pen, 1.9, 1.0)
  for side in sides {
    y = side * 0.42 + 0.2 * (seconds * 4.0 + F64(number) + side).sin()
    segment(pen, cream, 0.05, (-1.0, 0.0), (-2.2, y))
    disc(pen, if side < 0.0 { ribbon } else { "#ffffff" }, side * 0.2 - 2.3, y, 0.44)
  }
}

fn bonnet_ribbon(pen: Pen, tip: F64, base: F64) {
  for side in sides { segment(pen, ribbon, 0.16, (tip, 0.0), (base, side * 0.85)) }
  disc(pen, ribbon, tip, 0.0, 0.24)
}

// It has an open top, and everyone aboard is wearing a hat.
fn wedding_bus(pen: Pen) {
  body(pen, cream, 7.6, 2.5, 0.7)
  slab(pen, glass, 3.0, 0.0, 0.8, 2.1, corner: 0.3)
  slab(pen, ribbon, 2.4, 0.0, 1.1, 2.2, corner: 0.2)
  slab(pen, "#8d4a5c", -0.9, 0.0, 5.2, 2.05, corner: 0.3)
  for seat in 0..10 {
    (x, y) = (F64(seat / 2) - 2.9, 0.52 * sides[seat % 2])
    disc(pen, party_paints[(seat + seat / 2) % party_paints.size], x, y, 0.42)
    disc(pen, if seat % 3 == 0 { ink } else { ribbon }, x, y, 0.19)
  }
}
