// Places on the map, in meters. As on a canvas, y grows downward and angles turn clockwise.

pub data Point { x: F64, y: F64 }

pub fn Point.distance_to(self, other: Point) -> F64 { (other.x - @x).hypot(other.y - @y) }

pub fn Point.bearing_to(self, other: Point) -> F64 { (other.y - @y).atan2(other.x - @x) }

pub fn Point.toward(self, other: Point, share: F64) -> Point {
  Point { x: blend(@x, other.x, share), y: blend(@y, other.y, share) }
}

// A place, and the way that something there is facing.
pub data Pose { at: Point, heading: F64 }

pub fn Pose.moved(self, forward: F64 = 0.0, right: F64 = 0.0) -> Pose {
  (cos, sin) = (@heading.cos(), @heading.sin())
  at = Point { x: @at.x + forward * cos - right * sin, y: @at.y + forward * sin + right * cos }
  Pose { at, heading: @heading }
}

pub fn blend(from: F64, to: F64, share: F64) -> F64 { from + (to - from) * share }
