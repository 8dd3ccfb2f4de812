import ./round { Round }
import ./week { Day }

fn winding_lane(visibility: Int) -> Lane {
  Lane(
    [:bend(20, 55), :bend(40, -55), :bend(20, 0), :straight(70), :bend(25, 70), :straight(60)],
    visibility,
  )
}

test "a quarter circle ends one radius along and one across" {
  lane = Lane([:bend(157, 90)], 100)
  expect lane.pose(157.0).at.distance_to(Point { x: 100.0, y: 100.0 }) < 0.1
}

test "the lane runs straight on beyond its ends, where nobody can see" {
  lane = Lane([:straight(10)], 100)
  expect lane.pose(-5.0).at == Point { x: -5.0, y: 0.0 }
  expect lane.pose(12.5).at == Point { x: 12.5, y: 0.0 }
  expect lane.sight(-1) == 0 and lane.sight(11 * meter) == 0
}

test "the view is short in the bends, longest just before the straight, and shrinks along it" {
  lane = winding_lane(200)
  best =
    List.filled_by(150, i => i).max_by(meters => lane.sight(meters * meter)) else panic("no lane")
  expect 65 <= best < 80
  expect lane.sight(best * meter) > 85 * meter
  expect lane.sight(25 * meter) < 35 * meter
  expect lane.sight(140 * meter) < 35 * meter
}

test "fog cuts the view short" { expect winding_lane(50).sight(80 * meter) == 50 * meter }

// Whether the line from one spot to another stays within `width` of the middle of the road.
fn stays_within(lane: Lane, from: Int, to: Int, width: F64) -> Bool {
  (eye, target) = (lane.middle[from].at, lane.middle[to].at)
  List.filled_by(100, i => i).all(step => {
    share = F64(step) / 100.0
    spot = eye.toward(target, share)
    lane.middle[from..to + 1].any(pose => pose.at.distance_to(spot) <= width)
  })
}

test "a driver sees as far as a straight line stays between the hedges" {
  lane = winding_lane(200)
  for from in 0..150 by 3 {
    horizon = from + lane.sight(from * meter) / meter
    expect stays_within(lane, from, horizon, hedge_offset + 0.1)
    expect not stays_within(lane, from, horizon + 1, hedge_offset - 0.1)
  }
}

test "on each day's own lane, the view stays between the hedges and ends at one, or in the fog" {
  day = each(Day.all)
  lane = Round(day).traffic.lane
  visibility = if day == :thursday { 54 } else { 120 }
  for from in 0..lane.meters() by 3 {
    horizon = from + lane.sight(from * meter) / meter
    farthest = min(from + visibility, lane.meters())
    expect horizon <= farthest and stays_within(lane, from, horizon, hedge_offset + 0.1)
    expect horizon == farthest or not stays_within(lane, from, horizon + 1, hedge_offset - 0.1)
  }
}
