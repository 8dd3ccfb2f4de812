import ../rules/inspection { round_for }
import ../rules/round { Round }
import ../rules/shift { Shift }
import ../rules/spots { should_yield }
import ../rules/week { Day }
import ./cars { width_of }
import ./garbage_truck { truck_width }

data Outline { pose: Pose, length: F64, width: F64 }

fn outlines(traffic: Traffic) -> List<Outline> {
  cars = car_figures(traffic, 0.0).map(figure => {
    Outline {
      pose: figure.pose,
      length: to_meters(figure.car.kind.length),
      width: width_of(figure.car.kind),
    }
  })

  oncoming = oncoming_poses(traffic, 0.0).map(pose => Outline { pose, length: 4.4, width: 2.1 })
  cars + oncoming + [Outline { pose: truck_pose(traffic, 0.0), length: 7.0, width: truck_width }]
}

fn Outline.holds(self, point: Point) -> Bool {
  (distance, angle) = (@pose.at.distance_to(point), @pose.at.bearing_to(point) - @pose.heading)
  (distance * angle.cos()).abs() < @length / 2.0 and (distance * angle.sin()).abs() < @width / 2.0
}

fn Outline.touches(self, other: Outline) -> Bool {
  if (@pose.at.x - other.pose.at.x).abs() > 9.0 { return false }
  [-0.5, 0.0, 0.5].any(along => [-0.5, 0.0, 0.5].any(across => {
    other.holds(@pose.moved(forward: along * @length, right: across * @width).at)
  }))
}

fn expect_no_scrapes(traffic: Traffic) {
  all = outlines(traffic)
  for i, one in all {
    for j, other in all { expect i == j or not one.touches(other) }
  }
}

test "no two vehicles are drawn touching when the truck yields sensibly" {
  var round = Round(each(Day.all))
  while round.outcome() is none {
    round.step(should_yield(round.traffic))
    expect_no_scrapes(round.traffic)
  }
}

test "no two vehicles are drawn touching, however the button is pressed" (
  shift: Shift,
  spells: [u8; 14],
) {
  set_time_limit(120s)
  var round = round_for(shift)
  for index, ticks in spells {
    is_holding = index % 2 == 1
    for _ in 0..Int(ticks) * if is_holding { 1 } else { 2 } {
      round.step(is_holding)
      if not round.traffic.passing.is_empty() { expect_no_scrapes(round.traffic) }
    }
  }
}

test "a car that pulls out while it's still creeping up on a tractor clears the trailer" {
  var round = Round(:tuesday)
  for index, ticks in [65, 20, 143, 45, 95, 22, 20, 31] {
    for _ in 0..ticks {
      round.step(index % 2 == 1)
      expect_no_scrapes(round.traffic)
    }
  }
}

test "no two vehicles are drawn touching, even if several are waved on between two ticks" (
  shift: Shift,
  spells: [(u8, u8); 8],
) {
  set_time_limit(120s)
  var round = round_for(shift)
  for (driving, holding) in spells {
    for _ in 0..2 * Int(driving) { round.step(false) }
    for tick in 0..Int(holding) {
      round.step(true)
      for _ in 0..tick % 3 { round.wave(true) }
      if not round.traffic.passing.is_empty() { expect_no_scrapes(round.traffic) }
    }
  }
}
