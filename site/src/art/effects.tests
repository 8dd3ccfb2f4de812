import ./camera { follow }
import ./figures { car_figures }

test "a honk from the back of the wedding party isn't drawn above the top of the screen" {
  var round = Round(:friday)
  for _ in 0..1480 { round.step(false) }
  traffic = round.traffic
  honker =
    car_figures(traffic, 0.0).last_where(figure => figure.car.is_honking()) else panic("no honk")
  camera = follow(traffic.lane, to_meters(traffic.truck.nose), 1920.0, 950.0)
  expect shout_spot(camera, honker.pose).y > 0.0
}
