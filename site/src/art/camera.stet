// Which part of the map is on the screen.
import math { pi }
import ../rules/geometry { Point, Pose }
import ../rules/lane { Lane }
import ../rules/truck { truck_length }
import ../rules/units { to_meters }
import ./panels { layout_for }

// The truck and its arm keep within this many meters of the middle of the road beside them.
const truck_reach = 6.3

// The picture starts to give way when the truck has this many meters of room left.
const cushion = 4.0

pub data Camera {
  center: Point,
  // The screen's size is in CSS pixels, and the scale in those to a meter.
  width: F64,
  height: F64,
  scale: F64,
}

pub type Subject = road_ahead | procession

// How many meters ahead of the truck the middle of the screen is. The procession is framed to
// show beside the menu, or above it.
table lead_for(subject: Subject, is_tall: Bool) -> F64 {
  :road_ahead | false => 20.0
  :road_ahead | true  => 10.0
  :procession | false => -6.0
  :procession | true  => -58.0
}

// Frames the queue behind the truck and the road in front of it.
pub fn follow(
  lane: Lane,
  truck_meters: F64,
  width: F64,
  height: F64,
  subject: Subject = :road_ahead,
) -> Camera {
  lead = lead_for(subject, height > width)
  spots = List.filled_by(23, i => lane.pose(truck_meters + lead + 5.0 * F64(i - 11)).at)
  count = F64(spots.size)
  center = Point { x: spots.sum(spot => spot.x) / count, y: spots.sum(spot => spot.y) / count }
  scale = if height > width {
    min(height / 135.0, width / 52.0)
  } else {
    min(width / 112.0, height / 58.0)
  }

  camera = Camera { center, width, height, scale }
  if subject == :procession { return camera }
  camera.showing_truck(lane.pose(truck_meters - to_meters(truck_length) / 2.0).at)
}

// Slides the picture up or down, so that the truck and its arm stay between the panels.
fn Camera.showing_truck(self, truck: Point) -> Camera {
  reach = truck_reach * @scale
  layout = layout_for(@width, @height)
  (top, bottom) = (layout.truck_top, layout.truck_bottom)
  y = @to_screen(truck).y
  slide = y - ease_between(y, top + reach, @height - bottom - reach, cushion * @scale)
  center = Pose { at: @center, heading: -@rotation() }.moved(right: slide / @scale).at
  Camera { ..self, center }
}

// This is like a clamp, but slows the value gradually once it's within `softness` of a limit.
fn ease_between(value: F64, low: F64, high: F64, softness: F64) -> F64 {
  if high <= low { return (low + high) / 2.0 }
  band = min(softness, (high - low) / 2.0)
  free = max(low + band, min(value, high - band))
  free + band * ((value - free) / band).tanh()
}

// On a tall screen the map is turned, so that the lane runs upward.
pub fn Camera.is_turned(self) -> Bool { @height > @width }

pub fn Camera.rotation(self) -> F64 {
  if @is_turned() { -pi / 2.0 } else { 0.0 }
}

pub fn Camera.to_screen(self, point: Point) -> Point {
  (east, south) = ((point.x - @center.x) * @scale, (point.y - @center.y) * @scale)
  (x, y) = if @is_turned() { (south, -east) } else { (east, south) }
  Point { x: @width / 2.0 + x, y: @height / 2.0 + y }
}

// Faces and speech bubbles shrink on a small screen, though less than the map does.
pub fn Camera.label_size(self) -> F64 { (@scale / 11.0).clamp(0.75, 1.4) }

// A spot on the screen for a label about a vehicle. It's on the side where it hides no traffic.
pub fn Camera.beside(self, vehicle: Pose, pixels: F64 = 15.0) -> Point {
  @to_screen(vehicle.moved(right: 1.3 + pixels * @label_size() / @scale).at)
}

// The northwest and southeast corners of what's on the screen.
pub fn Camera.corners(self) -> (Point, Point) {
  (x, y) = (max(@width, @height) / 2.0 / @scale, min(@width, @height) / 2.0 / @scale)
  (Point { x: @center.x - x, y: @center.y - y }, Point { x: @center.x + x, y: @center.y + y })
}
