// The shape of a lane, and how far a driver can see along it.
import ./geometry { Point, Pose, blend }
import ./units { meter }

// The hedges stand this many meters from the middle of the road, and nobody can see through them.
pub const hedge_offset = 5.0

// A bend turns until the lane has the given heading, in degrees clockwise from east.
pub type Stretch = straight(meters: Int) | bend(meters: Int, heading: Int)

pub fn Stretch.meters(self) -> Int {
  match self {
    :straight(meters) | :bend(meters, _) => max(0, meters)
  }
}

pub type Lane {
  // The weather lets nobody see more meters than this.
  pub readonly visibility: Size,
  // Each of these lists has an entry for every meter of the lane.
  middle: List<Pose>,
  sight_meters: List<Int>,
}
  claim @sight_meters.size == @middle.size
  claim every from, meters in @sight_meters { is_horizon(@middle, from, @visibility, meters) }

// Every meter up to the horizon can be seen. The next is in the fog, off the end of the lane or
// behind a hedge.
spec fn is_horizon(middle: [Pose], from: Int, visibility: Int, meters: Int) -> Bool {
  last = from + meters
  0 <= from <= last < middle.size
    and meters <= visibility
    and (every to in from + 1..last + 1 { is_in_view(middle, from, to) })
    and (meters == visibility or last == middle.size - 1 or not is_in_view(middle, from, last + 1))
}

spec fn is_in_view(middle: [Pose], from: Int, to: Int) -> Bool {
  require 0 <= from < to < middle.size

  is_between_hedges(middle, from, to, middle[from].at.bearing_to(middle[to].at))
}

// Seen from one spot, a bearing lies between the two hedges at every meter that's short of another.
spec fn is_between_hedges(middle: [Pose], from: Int, to: Int, bearing: F64) -> Bool {
  require 0 <= from < to <= middle.size

  eye = middle[from].at
  not bearing.is_nan() and every nearer in from + 1..to {
    eye.bearing_to(middle[nearer].moved(right: -hedge_offset).at) <= bearing
      and bearing <= eye.bearing_to(middle[nearer].moved(right: hedge_offset).at)
  }
}

pub fn Lane.new(stretches: [Stretch], visibility: Size) -> Lane {
  claim result.visibility == visibility
  claim result.meters() == stretches.sum(stretch => stretch.meters())

  middle = survey(stretches)
  sight_meters = List.filled_by(middle.size, from => look_along(middle, from, visibility))
  Lane { visibility, middle, sight_meters }
}

pub fn Lane.meters(self) -> Int { @middle.size - 1 }

// How much of the road ahead can be seen from a position. Off either end, that's none of it.
pub fn Lane.sight(self, position: Int) -> Int {
  // Nobody sees through the fog, or beyond the end of the lane.
  claim 0 <= result <= @visibility * meter
  claim result == 0 or (position >= 0 and position + result <= @meters() * meter)

  // The view reaches the horizon of the last whole meter that the driver has passed.
  claim every from, meters in @sight_meters {
    if from * meter <= position < (from + 1) * meter {
      result == max(0, (from + meters) * meter - position)
    }
  }

  meters = @sight_meters.get(position.floor_div(meter)) else return 0
  max(0, meters * meter - position.floor_mod(meter))
}

// The middle of the road, this many meters along. Beyond its ends the lane runs straight on.
pub fn Lane.pose(self, meters: F64) -> Pose {
  index = meters.floor().to_int_clamped(0, @meters())
  here = @middle[index]
  next = @middle[min(index + 1, @meters())]
  rest = meters - F64(index)
  if rest < 0.0 or index == @meters() { return here.moved(forward: rest) }

  at = here.at.toward(next.at, rest)
  Pose { at, heading: blend(here.heading, next.heading, rest) }
}

fn survey(stretches: [Stretch]) -> List<Pose> {
  claim result.size == 1 + stretches.sum(stretch => stretch.meters())

  var pose = Pose { at: Point { x: 0.0, y: 0.0 }, heading: 0.0 }
  var middle: List<Pose> = [pose]
  for stretch in stretches {
    (meters, turn) = match stretch {
      :straight(length) => (length, 0.0)
      :bend(length, heading) => (length, F64(heading).to_radians() - pose.heading)
    }

    for _ in 0..meters {
      half_turn = turn / F64(2 * meters)
      pose.heading += half_turn
      pose = pose.moved(forward: 1.0)
      pose.heading += half_turn
      middle.push(pose)
    }
  }

  middle
}

// Each piece of hedge narrows the view, which ends where the middle of the road first leaves it.
fn look_along(middle: [Pose], from: Int, visibility: Size) -> Int {
  claim is_horizon(middle, from, visibility, result)

  eye = middle[from].at
  farthest = min(visibility, middle.size - 1 - from)
  var left_edge = -F64.infinity(), right_edge = F64.infinity()
  for meters in 1..=farthest {
    invariant every to in from + 1..from + meters { is_in_view(middle, from, to) }
    invariant every bearing: F64 {
      (left_edge <= bearing <= right_edge)
        == is_between_hedges(middle, from, from + meters, bearing)
    }

    spot = middle[from + meters]
    if not (left_edge <= eye.bearing_to(spot.at) <= right_edge) { return meters - 1 }
    left_edge = max(left_edge, eye.bearing_to(spot.moved(right: -hedge_offset).at))
    right_edge = min(right_edge, eye.bearing_to(spot.moved(right: hedge_offset).at))
  }

  farthest
}
