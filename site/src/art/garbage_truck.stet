// The garbage truck, seen from above.
import browser
import math { tau }
import ../rules/geometry { Point, Pose }
import ./brush { Pen, cream, disc, ink, placed, segment, shadow, shadow_of, slab, yellow }
import ./cars { draw_blinker, glass, sides }

pub const truck_width = 2.7

pub fn draw_truck(pen: Pen, pose: Pose, is_tucked: Bool, seconds: F64) {
  placed(
    pen,
    shadow_of(pose, 2.2),
    () => slab(pen, shadow, 0.0, 0.0, 7.0, truck_width, corner: 0.5),
  )
  placed(pen, pose, () => {
    for x in [-2.1, -1.0, 2.3] { slab(pen, ink, x, 0.0, 0.95, truck_width + 0.2, corner: 0.2) }
    slab(pen, ink, 0.0, 0.0, 6.0, 1.8)
    draw_container(pen)
    draw_cab(pen, seconds)
    if is_tucked {
      for end in sides {
        for side in sides { draw_blinker(pen, end * 3.35, side * 1.2, seconds) }
      }
    }
  })
}

fn draw_container(pen: Pen) {
  slab(pen, "#d9581a", -1.0, 0.0, 5.0, truck_width, corner: 0.35)
  slab(pen, "#ff8127", -0.5, 0.0, 3.7, 2.25, corner: 0.25)
  for x in [-1.8, -1.1] { slab(pen, "#e5671d", x, 0.0, 0.16, 2.25) }

  // The bins are tipped into this hatch.
  slab(pen, "#3a3128", 0.4, 0.0, 1.5, 1.7, corner: 0.2)
  disc(pen, "#6d7a70", 0.15, -0.3, 0.36)
  disc(pen, "#cfd6cb", 0.65, 0.25, 0.32)

  slab(pen, yellow, -3.0, 0.0, 0.8, 2.4, corner: 0.15)
  for y in [-0.9, -0.25, 0.4] { segment(pen, ink, 0.2, (-3.25, y), (-2.75, y + 0.5)) }
}

fn draw_cab(pen: Pen, seconds: F64) {
  slab(pen, cream, 2.58, 0.0, 1.84, 2.55, corner: 0.5)
  slab(pen, glass, 3.02, 0.0, 0.55, 2.2, corner: 0.25)
  disc(pen, "rgb(255 170 30 / 0.35)", 2.2, 0.0, 0.65 + 0.2 * (seconds * 6.0).sin())
  disc(pen, "#ff9d14", 2.2, 0.0, 0.3)
}

// This is the window on the side of the road.
pub fn cab_window(truck: Pose) -> Point { truck.moved(forward: 2.4, right: -1.2).at }

// An arm that reaches left from the origin, and beckons twice as `progress` goes from 0 to 1. It's
// drawn in pixels, since a real one would be too small to see.
pub fn draw_arm(pen: Pen, progress: F64) {
  elbow = (0.0, -11.0)
  swing = 0.8 * (2.0 * tau * progress).sin()
  hand = (10.0 * swing.sin(), elbow.1 - 10.0 * swing.cos())
  for (sleeve, skin, width) in [(ink, ink, 8.0), ("#d7f531", "#f2b48c", 5.0)] {
    segment(pen, skin, width - 1.0, elbow, hand)
    disc(pen, skin, hand.0, hand.1, width / 2.0 + 1.2)
    segment(pen, sleeve, width, (0.0, 0.0), elbow)
  }
}
