// The ground never changes, so it's painted once, in square tiles, as it comes into view.
import browser
import ./brush { Pen }
import ./camera { Camera }
import ../rules/geometry { Point }

const tile_meters = 32.0

// Tiles overlap by this many meters, so that no seam shows between them.
const overlap = 0.5

pub const tile_reach = tile_meters / 2.0 + overlap

pub type Backdrop {
  pub readonly pixels_per_meter: F64,
  tiles: Map<(Int, Int), HTMLCanvasElement> = Map(),
}

pub fn Backdrop.new(pixels_per_meter: F64) -> Backdrop { Backdrop { pixels_per_meter } }

// `paint` is called for each new tile, and has to cover everything within `tile_reach` of a point.
pub fn Backdrop.draw(edit self, pen: Pen, camera: Camera, paint: fn(Pen, Point)) {
  (first, last) = camera.corners()
  @tiles.retain(
    (place, tile) => tile_of(first.x) <= place.0 <= tile_of(last.x) and not is_wiped(tile)
  )
  for column in tile_of(first.x)..=tile_of(last.x) {
    for row in tile_of(first.y)..=tile_of(last.y) {
      middle = Point { x: F64(column) * tile_meters, y: F64(row) * tile_meters }
      if not @tiles.has((column, row)) {
        @tiles[(column, row)] = new_tile(middle, @pixels_per_meter, paint)
      }

      side = 2.0 * tile_reach
      pen.draw_image(
        @tiles[(column, row)],
        middle.x - tile_reach,
        middle.y - tile_reach,
        side,
        side,
      )
    }
  }
}

// When the browser resets its graphics, it wipes a canvas and puts its pen back as new. A tile that
// still has its paint has a pen that measures in meters.
fn is_wiped(tile: HTMLCanvasElement) -> Bool {
  tile.get_context("2d")?.get_transform().is_identity else false
}

fn tile_of(meters: F64) -> Int { (meters / tile_meters).round().to_int_clamped() }

fn new_tile(middle: Point, pixels_per_meter: F64, paint: fn(Pen, Point)) -> HTMLCanvasElement {
  pixels = (2.0 * tile_reach * pixels_per_meter).ceil()
  tile = document.create_element("canvas")
  tile.width = pixels
  tile.height = pixels
  pen = tile.get_context("2d") else return tile
  scale = pixels / (2.0 * tile_reach)
  pen.scale(scale, scale)
  pen.translate(tile_reach - middle.x, tile_reach - middle.y)
  paint(pen, middle)
  tile
}
