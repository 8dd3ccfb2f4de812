test "the truck parks in under a second, within its stopping distance" {
  var truck = Truck { nose: 0, speed: cruising_speed }
  for _ in 0..16 {
    expect not truck.is_parked()
    truck = truck.after(:tuck_in)
  }

  expect truck.is_parked()
  expect stopping_distance - 300 < truck.nose <= stopping_distance
}

test "the truck rejoins the lane, and slows down for a bin" {
  var truck = Truck { nose: 0, tuck: full_tuck }
  for _ in 0..35 { truck = truck.after(:cruise) }
  expect (truck.tuck, truck.speed) == (0, cruising_speed)
  for _ in 0..10 { truck = truck.after(:collect) }
  expect (truck.tuck, truck.speed) == (0, collecting_speed)
}
