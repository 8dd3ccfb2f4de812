import ../helpers { Screen, screens }
import ../rules/inspection { open_lane, round_for }
import ../rules/round { Round }
import ../rules/shift { Shift }
import ../rules/traffic { Traffic }
import ../rules/units { second }
import ../rules/week { Day }
import ../rules/weekend { LaneNumber }
import ./figures { truck_pose }
import ./garbage_truck { cab_window }

test "the truck, the cars right behind it and 60 m of road ahead are always on the screen" {
  expect_framed(Round(each(Day.all)))
}

test "on a weekend lane, the truck, the cars behind it and 60 m ahead are on the screen" (
  number: LaneNumber,
) {
  set_time_limit(120s)
  expect_framed(open_lane(number))
}

fn expect_framed(round: Round) {
  (width, height) = each((1280.0, 800.0), (390.0, 800.0), (800.0, 360.0), (700.0, 700.0))
  for truck in 70..round.finish_line() / 1000 by 5 {
    camera = follow(round.traffic.lane, F64(truck), width, height)
    for ahead in [-30, 0, 30, 60] {
      spot = camera.to_screen(round.traffic.lane.pose(F64(truck + ahead)).at)
      expect 0.0 < spot.x < width and 0.0 < spot.y < height
    }
  }
}

fn Screen.shows(self, spot: Point) -> Bool {
  0.0 < spot.x < F64(@width) and F64(@top) < spot.y < F64(@height - @bottom)
}

// Looks at the corners of the truck with its wheels, and of the box that a waving arm stays in.
fn expect_truck_in_view(traffic: Traffic, screen: Screen) {
  camera =
    follow(traffic.lane, to_meters(traffic.truck.nose), F64(screen.width), F64(screen.height))
  truck = truck_pose(traffic, 0.0)
  for forward in [-3.5, 3.5] {
    for right in [-1.45, 1.45] {
      expect screen.shows(camera.to_screen(truck.moved(forward: forward, right: right).at))
    }
  }

  if not traffic.truck.is_parked() { return }
  shoulder = Pose { at: cab_window(truck), heading: truck.heading }
  pixel = camera.label_size() / camera.scale
  for forward in [-12.5, 12.5] {
    fingertip = shoulder.moved(forward: forward * pixel, right: -26.5 * pixel)
    expect screen.shows(camera.to_screen(fingertip.at))
  }
}

test "however the button is pressed, the truck and its arm show, clear of the panels" (
  shift: Shift,
  spells: [(u8, u8); 12],
) {
  set_time_limit(120s)
  var round = round_for(shift)
  for (driving, holding) in spells {
    for tick in 0..Int(driving) + Int(holding) / 6 {
      round.step(tick >= Int(driving))
      expect_truck_in_view(round.traffic, screens[round.traffic.now % screens.size])
    }
  }
}

test "on the smallest phone, the truck and its arm are clear of the panels on every day and lane" {
  set_time_limit(240s)
  batch = each(0..9)
  lanes = List.filled_by(111, index => Shift.weekend(111 * batch + index + 1))
  for shift in if batch == 0 { Day.all.map(day => Shift.weekday(day)) + lanes } else { lanes } {
    var round = round_for(shift)
    while round.outcome() is none {
      round.step(round.traffic.now % (10 * second) < second and (round.spare() else 0) > 15)
      if round.traffic.now % 4 == 0 {
        for screen in screens[..2] { expect_truck_in_view(round.traffic, screen) }
      }
    }

    expect round.outcome() == :on_time
  }
}

// At full speed the truck covers 0.35 m in a tick, and its own bends turn that by up to 0.03 m.
test "the picture never jumps, or turns more sharply than the truck does" (shift: Shift) {
  set_time_limit(120s)
  round = round_for(shift)
  for screen in screens[..3] {
    path = List.filled_by((round.finish_line() - 70_000) / 350, tick => {
      follow(
        round.traffic.lane,
        70.0 + 0.35 * F64(tick),
        F64(screen.width),
        F64(screen.height),
      ).center
    })

    for tick in 2..path.size {
      expect path[tick - 1].distance_to(path[tick]) < 0.5
      expect path[tick - 2].toward(path[tick - 1], 2.0).distance_to(path[tick]) < 0.03
    }
  }
}
