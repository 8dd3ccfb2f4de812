// The rules only know how far along the lane each vehicle is. This puts them on the map, and
// steers them smoothly from one side of the road to the other.
import math { pi }
import ../rules/car { Car, standing_gap }
import ../rules/geometry { Point, Pose, blend }
import ../rules/lane { Lane }
import ../rules/oncoming { oncoming_length }
import ../rules/pass { Pass, oncoming_speed }
import ../rules/traffic { Traffic }
import ../rules/truck { full_tuck, truck_length }
import ../rules/units { second, to_meters }
import ./road { lane_offset }

const parked_offset = 3.5

pub type Place = queuing | passing | past
pub data Figure { car: Car, pose: Pose, place: Place }

// Frames fall between ticks, so the picture is `lag` of a tick behind the rules.
pub fn lagging(nose: Int, speed: Int, lag: F64) -> F64 { to_meters(nose) - to_meters(speed) * lag }

// How many seconds before the picture a tick was.
pub fn age_of(tick: Int, traffic: Traffic, lag: F64) -> F64 {
  (F64(traffic.now - tick) - lag) / F64(second)
}

pub fn car_figures(traffic: Traffic, lag: F64) -> List<Figure> {
  past = traffic.past.map(car => in_lane(traffic.lane, car, :past, lag))
  queue = traffic.queue.map(car => in_lane(traffic.lane, car, :queuing, lag))
  past + queue + traffic.passing.map(pass => passing_figure(traffic, pass, lag))
}

fn in_lane(lane: Lane, car: Car, place: Place, lag: F64) -> Figure {
  nose = lagging(car.nose, car.speed, lag)
  Figure { car, pose: straddle(lane, nose, car.kind.length, lane_offset, lane_offset), place }
}

// The front of the car leads, both on the way out and on the way back in.
fn passing_figure(traffic: Traffic, pass: Pass, lag: F64) -> Figure {
  car = pass.car_at(traffic.now)
  nose = lagging(car.nose, car.speed, lag)
  (gone, to_go) = (nose - to_meters(pass.car.nose), to_meters(pass.finish()) - nose)

  // The vehicle in front may be hardly more than a standing gap away.
  swing = to_meters(standing_gap + 7 * pass.car.speed)
  front = min(ease(gone / swing), ease((to_go - 1.5) / 6.0))
  rear = min(ease(gone / (swing + 0.7 * to_meters(car.kind.length))), ease(to_go / 6.0))
  (front_offset, rear_offset) =
    (blend(lane_offset, -lane_offset, front), blend(lane_offset, -lane_offset, rear))
  Figure {
    car,
    pose: straddle(traffic.lane, nose, car.kind.length, front_offset, rear_offset),
    place: :passing,
  }
}

pub fn truck_pose(traffic: Traffic, lag: F64) -> Pose {
  truck = traffic.truck
  tuck = (F64(truck.tuck) - F64(truck.steering) * lag) / F64(full_tuck)

  // The cab leads the way, and the truck is straight again by the time that it's across.
  lead = F64(truck.steering) * 0.12 * (tuck * pi).sin()
  front = blend(lane_offset, parked_offset, ease(tuck + lead))
  rear = blend(lane_offset, parked_offset, ease(tuck - lead))
  straddle(traffic.lane, lagging(truck.nose, truck.speed, lag), truck_length, front, rear)
}

pub fn oncoming_poses(traffic: Traffic, lag: F64) -> List<Pose> {
  traffic.oncoming.map(other => {
    nose = lagging(other.nose_at(traffic.now), -oncoming_speed, lag)
    pose = traffic.lane.pose(nose + to_meters(oncoming_length) / 2.0).moved(right: -lane_offset)
    Pose { ..pose, heading: pose.heading + pi }
  })
}

// The middle of a vehicle whose two ends are these distances to the right of the road's middle.
fn straddle(lane: Lane, nose: F64, length: Int, front_offset: F64, rear_offset: F64) -> Pose {
  front = lane.pose(nose - 0.15 * to_meters(length)).moved(right: front_offset).at
  rear = lane.pose(nose - 0.85 * to_meters(length)).moved(right: rear_offset).at
  at = front.toward(rear, 0.5)
  Pose { at, heading: rear.bearing_to(front) }
}

// Goes from 0 to 1 as `share` does, but starts and stops gently.
pub fn ease(share: F64) -> F64 {
  part = share.clamp(0.0, 1.0)
  part * part * (3.0 - 2.0 * part)
}
