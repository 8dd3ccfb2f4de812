import ../rules/inspection { open_lane }
import ../rules/round { Round }
import ../rules/week { Day }
import ../rules/weekend { LaneNumber }

test "the truck, the cars right behind it and 60 m of road ahead are always on the screen" {
  expect_framed(Round(each(Day.all)))
}

test "so they are on a weekend lane" (number: LaneNumber) {
  set_time_limit(120s)
  expect_framed(open_lane(number))
}

fn expect_framed(round: Round) {
  (width, height) = each((1280.0, 800.0), (390.0, 800.0), (800.0, 360.0), (700.0, 700.0))
  for truck in 70..round.finish_line() / 1000 by 5 {
    camera = follow(round.traffic.lane, F64(truck), width, height)
    for ahead in [-30, 0, 30, 60] {
      spot = camera.to_screen(round.traffic.lane.pose(F64(truck + ahead)).at)
      expect 0.0 < spot.x < width and 0.0 < spot.y < height
    }
  }
}
