// Paints the countryside.
import browser
import math { tau }
import ../rules/geometry { Point }
import ../rules/lane { Lane }
import ./brush { Pen, cream, disc, ink, line, placed, polygon, segment, shadow, shadow_of, slab }
import ./buildings { draw_church, draw_cottage, draw_depot }
import ./countryside { Countryside, Field, Prop }
import ./palette { Foliage, Palette }
import ./road { draw_road }

// Paints all that's within `reach` of a point, in both directions.
pub fn draw_scenery(
  pen: Pen,
  land: Countryside,
  lane: Lane,
  palette: Palette,
  middle: Point,
  reach: F64,
) {
  slab(pen, palette.grass, middle.x, middle.y, 2.0 * reach, 2.0 * reach)
  for field in land.fields {
    if is_within(field.spot(0.5, 0.5), middle, reach + 35.0) { draw_field(pen, field, palette) }
  }

  draw_road(pen, lane, palette)
  props = land.props.filter(prop => is_within(prop.pose.at, middle, reach + 2.0 * prop.radius))
  draw_shade(pen, props)
  for prop in props.filter(prop => prop.thing.is_low()) { draw_prop(pen, prop, palette) }
  draw_hedges(pen, props.filter(prop => prop.thing == :bush), palette.hedge)
  for prop in props.filter(prop => not prop.thing.is_low()) { draw_prop(pen, prop, palette) }
}

fn is_within(a: Point, b: Point, reach: F64) -> Bool {
  (a.x - b.x).abs() < reach and (a.y - b.y).abs() < reach
}

fn draw_field(pen: Pen, field: Field, palette: Palette) {
  match field.use {
    :pasture => {}
    :meadow => polygon(pen, palette.verge, field.corners)
    :wood => polygon(pen, "rgb(30 70 40 / 0.16)", field.corners)
    :crop(variety) => {
      polygon(pen, palette.crops[variety % palette.crops.size], field.corners)
      for row in 1..20 {
        share = F64(row) / 20.0
        furrow = [0.03, 0.97].map(end => if variety % 2 == 0 {
          field.spot(share, end)
        } else {
          field.spot(end, share)
        })

        line(pen, "rgb(60 50 10 / 0.1)", 0.55, furrow)
      }
    }
  }
}

// The shadows are one shape, so that they're no darker where they overlap.
fn draw_shade(pen: Pen, props: [Prop]) {
  pen.begin_path()
  for prop in props {
    if prop.thing is not :bush | :tree | :sheep | :bale { continue }
    at = shadow_of(prop.pose, 1.3 * prop.radius).at
    pen.move_to(at.x, at.y)
    pen.arc(at.x, at.y, if prop.thing == :sheep { 0.7 } else { prop.radius }, 0, tau)
  }

  pen.fill_style = shadow
  pen.fill()
}

fn draw_prop(pen: Pen, prop: Prop, palette: Palette) {
  match prop.thing {
    :bush => {}  // The bushes are drawn all together, as hedges.
    :tree => draw_tree(pen, prop, palette.trees[prop.variety % palette.trees.size])
    :flowers => placed(pen, prop.pose, () => draw_flowers(pen, palette.flowers[prop.variety % 2]))
    :tuft => draw_tuft(pen, prop.pose.at)
    :sheep => placed(
      pen,
      prop.pose,
      () => draw_sheep(pen, if prop.variety < 4 { "#57504d" } else { cream }),
    )
    :bale => placed(pen, prop.pose, () => draw_bale(pen))
    :pond => placed(pen, prop.pose, () => draw_pond(pen))
    :cottage => draw_cottage(pen, prop.pose, prop.variety, palette)
    :church => draw_church(pen, prop.pose)
    :depot => draw_depot(pen, prop.pose)
  }
}

// Each shade goes on every bush before the next one does, so that they merge into a hedge.
fn draw_hedges(pen: Pen, bushes: [Prop], foliage: Foliage) {
  for (color, size, lift) in [
    (foliage.dark, 1.0, 0.0),
    (foliage.middle, 0.8, 0.5),
    (foliage.light, 0.34, 1.1),
  ] {
    for bush in bushes {
      at = shadow_of(bush.pose, -lift * bush.radius).at
      disc(pen, color, at.x, at.y, size * bush.radius)
    }
  }
}

fn draw_tree(pen: Pen, tree: Prop, foliage: Foliage) {
  for (color, size, lift) in [
    (foliage.dark, 1.0, 0.0),
    (foliage.middle, 0.84, 0.4),
    (foliage.light, 0.48, 0.95),
  ] {
    var crown = shadow_of(tree.pose, -lift * tree.radius)
    radius = size * tree.radius
    disc(pen, color, crown.at.x, crown.at.y, 0.6 * radius)
    for _ in 0..7 {
      crown.heading += tau / 7.0
      clump = crown.moved(forward: 0.6 * radius).at
      disc(pen, color, clump.x, clump.y, 0.42 * radius)
    }
  }
}

fn draw_flowers(pen: Pen, color: Str) {
  for (x, y) in [(0.0, 0.0), (0.7, 0.3), (-0.3, 0.7)] { disc(pen, color, x, y, 0.19) }
}

fn draw_tuft(pen: Pen, at: Point) {
  for lean in [-0.3, 0.0, 0.3] {
    segment(
      pen,
      "rgb(40 90 30 / 0.25)",
      0.11,
      (at.x + lean / 2.0, at.y),
      (at.x + lean, at.y - 0.45),
    )
  }
}

fn draw_sheep(pen: Pen, wool: Str) {
  slab(pen, ink, 0.85, 0.0, 0.6, 0.42, corner: 0.2)
  slab(pen, ink, 0.78, 0.0, 0.16, 0.78, corner: 0.08)
  for (x, y) in [(-0.45, 0.0), (-0.15, 0.2), (-0.15, -0.2), (0.25, 0.15), (0.25, -0.15)] {
    disc(pen, wool, x, y, 0.42)
  }
}

fn draw_bale(pen: Pen) {
  for ring in 0..4 {
    disc(pen, if ring % 2 == 0 { "#c99c3c" } else { "#f4d878" }, 0.0, 0.0, 0.9 - 0.2 * F64(ring))
  }
}

fn draw_pond(pen: Pen) {
  for (color, inset) in [("#d6d09c", 0.0), ("#86c5d6", 0.5), ("#6db4cc", 1.5)] {
    for (x, y, radius) in [(-1.8, 0.0, 4.2), (2.6, 0.8, 3.4), (0.6, 0.0, 3.7)] {
      disc(pen, color, x, y, radius - inset)
    }
  }

  // A duck leads a parade of her own.
  slab(pen, cream, 1.0, 0.0, 0.9, 0.55, corner: 0.27)
  disc(pen, "#f59a23", 1.55, 0.0, 0.13)
  for x in [-0.1, -0.8, -1.5] { disc(pen, "#ffe14d", x, 0.2 * x * x, 0.2) }
}
