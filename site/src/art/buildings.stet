// The buildings along the lane. Each one's pose faces along the road.
import browser
import ../rules/geometry { Point, Pose }
import ./brush {
  Pen, cream, disc, ink, placed, polygon, segment, shadow, shadow_of, slab, write, yellow,
}
import ./palette { Palette }

const gravel = "#d9c9a0"
const roof_colors: List<Text> = ["#cf6a4a", "#77879b", "#d5ac62", "#b5574a"]

pub fn draw_cottage(pen: Pen, pose: Pose, variety: Int, palette: Palette) {
  placed(pen, pose, () => {
    slab(pen, cream, 0.0, -0.7, 11.9, 10.1, corner: 0.9)
    slab(pen, palette.verge, 0.0, -0.7, 11.5, 9.7, corner: 0.7)
    slab(pen, gravel, 0.0, -4.8, 1.7, 7.0)
    for i, x in [-4.6, -3.7, -2.8, -1.9, 1.9, 2.8, 3.7, 4.6] {
      disc(pen, palette.hedge.light, x, -4.4, 0.5)
      disc(pen, palette.flowers[i % 2], x, -4.45, 0.24)
    }
  })

  color = roof_colors[variety % roof_colors.size]
  side = if variety % 3 == 0 { -1.0 } else { 1.0 }
  draw_roof(pen, pose.moved(forward: 3.3 * side, right: 0.6), color, 3.0, 3.4)
  draw_roof(pen, pose.moved(forward: -0.8 * side), color, 6.4, 5.0)
  draw_chimney(pen, pose.moved(forward: -2.7 * side))
}

pub fn draw_depot(pen: Pen, pose: Pose) {
  placed(pen, pose, () => {
    slab(pen, "#b9b7ac", 0.0, -9.5, 3.8, 5.0)
    slab(pen, "#b9b7ac", 0.0, 0.0, 19.0, 16.0, corner: 1.2)
    for (color, x) in [("#3f86d4", -7.2), ("#f5c933", -4.2), ("#1f7a4d", 4.2), ("#e23b30", 7.2)] {
      slab(pen, color, x, -5.0, 2.3, 3.8, corner: 0.2)
      slab(pen, shadow, x, -5.0, 1.7, 3.2, corner: 0.1)
    }
  })

  draw_roof(pen, pose.moved(right: 3.0), "#ee8a3c", 16.0, 8.0)
  placed(pen, pose, () => write(pen, cream, 3, "DEPOT", 0.0, 1.1))
}

pub fn draw_church(pen: Pen, pose: Pose) {
  placed(pen, pose, () => {
    slab(pen, gravel, 0.0, 0.0, 20.0, 13.0, corner: 3.0)
    slab(pen, "#d9455f", -5.5, 5.5, 1.6, 6.0)
  })

  draw_roof(pen, pose.moved(forward: 2.0), "#77879b", 12.0, 7.0)
  tower = pose.moved(forward: -5.5)
  placed(pen, shadow_of(tower, 7.0), () => slab(pen, shadow, 0.0, 0.0, 5.4, 5.4))
  placed(pen, tower, () => {
    slab(pen, "#e4ddcc", 0.0, 0.0, 5.4, 5.4)
    slab(pen, "#93a3b5", 0.0, 0.0, 4.2, 4.2)
    polygon(pen, "#5e6d80", [
      Point { x: 2.1, y: -2.1 },
      Point { x: 2.1, y: 2.1 },
      Point { x: -2.1, y: 2.1 },
    ])
    segment(pen, "#77879b", 0.14, (-2.0, -2.0), (2.0, 2.0))
    disc(pen, yellow, 0.0, 0.0, 0.4)
  })
}

fn draw_roof(pen: Pen, pose: Pose, color: Str, length: F64, depth: F64) {
  placed(pen, shadow_of(pose, 3.2), () => slab(pen, shadow, 0.0, 0.0, length, depth, corner: 0.2))
  placed(pen, pose, () => {
    slab(pen, color, 0.0, 0.0, length, depth, corner: 0.2)
    slab(pen, "rgb(50 20 30 / 0.2)", 0.0, depth / 4.0, length, depth / 2.0, corner: 0.2)
    for course in -3..=3 {
      slab(pen, "rgb(50 20 30 / 0.12)", 0.0, F64(course) * depth / 8.0, length, 0.08)
    }

    slab(pen, "rgb(255 255 255 / 0.3)", 0.0, 0.0, length, 0.24)
  })
}

fn draw_chimney(pen: Pen, pose: Pose) {
  placed(pen, pose, () => {
    slab(pen, "#e4ddcc", 0.0, 0.0, 0.9, 1.2, corner: 0.1)
    disc(pen, ink, 0.0, 0.0, 0.26)
  })
}
