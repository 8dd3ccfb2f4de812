// The shape of a lane, and how far a driver can see along it.
import ./geometry { Point, Pose, blend }
import ./units { meter }

// The hedges stand this many meters from the middle of the road, and nobody can see through them.
pub const hedge_offset = 5.0

// A bend turns until the lane has the given heading, in degrees clockwise from east.
pub type Stretch = straight(meters: Int) | bend(meters: Int, heading: Int)

pub type Lane {
  // Each of these lists has an entry for every meter of the lane.
  middle: List<Pose>,
  sight_meters: List<Int>,
}

// The weather lets nobody see more meters than `visibility`.
pub fn Lane.new(stretches: [Stretch], visibility: Int) -> Lane {
  middle = survey(stretches)
  sight_meters = List.filled_by(middle.size, from => look_along(middle, from, visibility))
  Lane { middle, sight_meters }
}

pub fn Lane.meters(self) -> Int { @middle.size - 1 }

// How much of the road ahead can be seen from a position. Off either end, that's none of it.
pub fn Lane.sight(self, position: Int) -> Int {
  claim result >= 0

  meters = @sight_meters.get(position.floor_div(meter)) else return 0
  max(0, meters * meter - position.floor_mod(meter))
}

// The middle of the road, this many meters along. Beyond its ends the lane runs straight on.
pub fn Lane.pose(self, meters: F64) -> Pose {
  index = meters.floor().to_int_clamped(0, @meters())
  here = @middle[index]
  next = @middle[min(index + 1, @meters())]
  rest = meters - F64(index)
  if rest < 0.0 or index == @meters() { return here.moved(forward: rest) }

  at = here.at.toward(next.at, rest)
  Pose { at, heading: blend(here.heading, next.heading, rest) }
}

fn survey(stretches: [Stretch]) -> List<Pose> {
  var pose = Pose { at: Point { x: 0.0, y: 0.0 }, heading: 0.0 }
  var middle: List<Pose> = [pose]
  for stretch in stretches {
    (meters, turn) = match stretch {
      :straight(length) => (length, 0.0)
      :bend(length, heading) => (length, F64(heading).to_radians() - pose.heading)
    }

    for _ in 0..meters {
      half_turn = turn / F64(2 * meters)
      pose.heading += half_turn
      pose = pose.moved(forward: 1.0)
      pose.heading += half_turn
      middle.push(pose)
    }
  }

  middle
}

// Each piece of hedge narrows the view, which ends where the middle of the road first leaves it.
fn look_along(middle: [Pose], from: Int, visibility: Int) -> Int {
  eye = middle[from].at
  farthest = min(visibility, middle.size - 1 - from)
  var left_edge = -F64.infinity(), right_edge = F64.infinity()
  for meters in 1..=farthest {
    spot = middle[from + meters]
    if not (left_edge <= eye.bearing_to(spot.at) <= right_edge) { return meters - 1 }
    left_edge = max(left_edge, eye.bearing_to(spot.moved(right: -hedge_offset).at))
    right_edge = min(right_edge, eye.bearing_to(spot.moved(right: hedge_offset).at))
  }

  farthest
}
