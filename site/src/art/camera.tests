import ../rules/round { Round }
import ../rules/week { Day }

test "the truck, the cars right behind it and 60 m of road ahead are always on the screen" {
  round = Round(each(Day.all))
  (width, height) = each((1280.0, 800.0), (390.0, 800.0), (800.0, 360.0), (700.0, 700.0))
  for truck in 70..round.finish_line() / 1000 by 5 {
    camera = follow(round.traffic.lane, F64(truck), width, height)
    for ahead in [-30, 0, 30, 60] {
      spot = camera.to_screen(round.traffic.lane.pose(F64(truck + ahead)).at)
      expect 0.0 < spot.x < width and 0.0 < spot.y < height
    }
  }
}
