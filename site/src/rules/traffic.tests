import ./fixtures { drive_for, long_straight, parked_with }
import ./units { second }

fn kinds_of(cars: [Car]) -> List<Kind> { cars.map(car => car.kind) }

test "on a clear straight the whole queue gets past, in order" {
  var traffic = parked_with([:tractor, :roadster, :commuter], long_straight(150))
  drive_for(edit traffic, :tuck_in, 10 * second)
  expect kinds_of(traffic.past) == [:tractor, :roadster, :commuter]
  expect (traffic.joined, traffic.following()) == (3, 0)
}

test "a calm commuter wants 45.3 m and 10 to spare" {
  for (visibility, past) in [(55, 0), (56, 1)] {
    var traffic = parked_with([:commuter], long_straight(visibility))
    drive_for(edit traffic, :tuck_in, 10 * second)
    expect traffic.past.size == past
  }
}

test "a commuter who has been kept waiting takes a gap that a calm one wouldn't" {
  var traffic = parked_with([:commuter], long_straight(48))
  drive_for(edit traffic, :cruise, 14 * second)
  expect traffic.past.is_empty() and traffic.passing.is_empty()
  drive_for(edit traffic, :tuck_in, 6 * second)
  expect traffic.past.size == 1
}

test "a roadster leapfrogs a tractor that can't see far enough" {
  var traffic = parked_with([:tractor, :roadster], long_straight(70))
  drive_for(edit traffic, :tuck_in, 20 * second)
  expect kinds_of(traffic.past) == [:roadster] and kinds_of(traffic.queue) == [:tractor]
}

test "a car is still following until its pass is complete, and the truck waits for it" {
  var traffic = parked_with([:commuter], long_straight(150))
  drive_for(edit traffic, :tuck_in, 1)
  drive_for(edit traffic, :cruise, 57)
  expect traffic.following() == 1 and traffic.is_truck_held() and traffic.truck.is_parked()
  drive_for(edit traffic, :cruise, 1)
  expect traffic.following() == 0 and not traffic.is_truck_held()
  drive_for(edit traffic, :cruise, 1)
  expect traffic.truck.speed > 0
}

test "a driver waits for an oncoming car, and goes once it has gone by" {
  // After 20 seconds it's at 240 m, and its tail is behind the commuter's 7.3 seconds later.
  var traffic =
    parked_with([:commuter], long_straight(150), oncoming: [Oncoming { start: 400 * meter }])
  drive_for(edit traffic, :tuck_in, 146)
  expect traffic.passing.is_empty()
  drive_for(edit traffic, :tuck_in, 1)
  expect traffic.passing.size == 1
}

test "only a driver who is out of patience passes a moving truck" {
  var traffic = parked_with([:roadster], long_straight(150))
  drive_for(edit traffic, :cruise, Kind.roadster.patience)
  expect traffic.passing.is_empty()
  drive_for(edit traffic, :cruise, 1)
  expect traffic.passing.size == 1 and not traffic.is_truck_held()
}

test "nobody loses patience behind a parked truck" {
  var traffic = parked_with([:roadster], long_straight(20))
  drive_for(edit traffic, :tuck_in, 60 * second)
  expect traffic.queue.map(car => car.waited) == [0]
}

test "a wave sends a calm commuter through 45.3 m, and not through less" {
  for (visibility, passing) in [(45, 0), (46, 1)] {
    var traffic = parked_with([:commuter], long_straight(visibility))
    expect traffic.wave_on(true) == (passing == 1)
    expect traffic.passing.size == passing
  }
}

test "a wave sends nobody at an oncoming car, and is forgotten once that has gone by" {
  var traffic =
    parked_with([:commuter], long_straight(50), oncoming: [Oncoming { start: 390 * meter }])
  expect not traffic.wave_on(true)
  drive_for(edit traffic, :tuck_in, 20 * second)
  expect (traffic.queue.size, traffic.past.size) == (1, 0)
  expect traffic.wave_on(true)
  expect traffic.passing.size == 1
}

test "a wave that the first driver can't use doesn't go to the second" {
  var traffic = parked_with([:tractor, :roadster], long_straight(66))
  expect not traffic.wave_on(true)
  expect traffic.passing.is_empty()
  traffic.start_pass(true)
  expect traffic.passing.map(pass => pass.car.kind) == [:roadster]
}

test "a driver who is being overtaken stays put for a wave" {
  var traffic = parked_with([:tractor, :roadster], long_straight(70))
  drive_for(edit traffic, :tuck_in, 1)
  expect not traffic.wave_on(true)
  expect kinds_of(traffic.queue) == [:tractor]
  drive_for(edit traffic, :tuck_in, 10 * second)
  expect traffic.wave_on(true)
  expect traffic.queue.is_empty()
}
