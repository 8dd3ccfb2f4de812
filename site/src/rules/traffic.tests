import ./units { second }

// The truck is parked on a long straight, and these cars have drawn up behind it.
fn parked_with(kinds: [Kind], visibility: Int, take oncoming: List<Oncoming> = []) -> Traffic {
  var traffic = Traffic(Lane([:straight(900)], visibility), oncoming, 200 * meter)
  for kind in kinds { traffic.join(kind) }
  for _ in 0..20 * second { traffic.advance(:tuck_in) }
  traffic
}

fn run(edit traffic: Traffic, drive: Drive, ticks: Int) {
  for _ in 0..ticks {
    traffic.start_pass(drive == :tuck_in)
    traffic.advance(drive)
  }
}

fn kinds_of(cars: [Car]) -> List<Kind> { cars.map(car => car.kind) }

test "on a clear straight the whole queue gets past, in order" {
  var traffic = parked_with([:tractor, :roadster, :commuter], 150)
  run(edit traffic, :tuck_in, 10 * second)
  expect kinds_of(traffic.past) == [:tractor, :roadster, :commuter]
  expect (traffic.joined, traffic.following()) == (3, 0)
}

test "a calm commuter wants 45.3 m and 10 to spare" {
  for (visibility, past) in [(55, 0), (56, 1)] {
    var traffic = parked_with([:commuter], visibility)
    run(edit traffic, :tuck_in, 10 * second)
    expect traffic.past.size == past
  }
}

test "a commuter who has been kept waiting takes a gap that a calm one wouldn't" {
  var traffic = parked_with([:commuter], 48)
  run(edit traffic, :cruise, 14 * second)
  expect traffic.past.is_empty() and traffic.passing.is_empty()
  run(edit traffic, :tuck_in, 6 * second)
  expect traffic.past.size == 1
}

test "a roadster leapfrogs a tractor that can't see far enough" {
  var traffic = parked_with([:tractor, :roadster], 70)
  run(edit traffic, :tuck_in, 20 * second)
  expect kinds_of(traffic.past) == [:roadster] and kinds_of(traffic.queue) == [:tractor]
}

test "a car is still following until its pass is complete, and the truck waits for it" {
  var traffic = parked_with([:commuter], 150)
  run(edit traffic, :tuck_in, 1)
  run(edit traffic, :cruise, 57)
  expect traffic.following() == 1 and traffic.is_truck_held() and traffic.truck.is_parked()
  run(edit traffic, :cruise, 1)
  expect traffic.following() == 0 and not traffic.is_truck_held()
  run(edit traffic, :cruise, 1)
  expect traffic.truck.speed > 0
}

test "a driver waits for an oncoming car, and goes once it has gone by" {
  // After 20 seconds it's at 240 m, and its tail is behind the commuter's 7.3 seconds later.
  var traffic = parked_with([:commuter], 150, oncoming: [Oncoming { start: 400 * meter }])
  run(edit traffic, :tuck_in, 146)
  expect traffic.passing.is_empty()
  run(edit traffic, :tuck_in, 1)
  expect traffic.passing.size == 1
}

test "only a driver who is out of patience passes a moving truck" {
  var traffic = parked_with([:roadster], 150)
  run(edit traffic, :cruise, Kind.roadster.patience)
  expect traffic.passing.is_empty()
  run(edit traffic, :cruise, 1)
  expect traffic.passing.size == 1 and not traffic.is_truck_held()
}

test "nobody loses patience behind a parked truck" {
  var traffic = parked_with([:roadster], 20)
  run(edit traffic, :tuck_in, 60 * second)
  expect traffic.queue.map(car => car.waited) == [0]
}

test "a wave sends a calm commuter through 45.3 m, and not through less" {
  for (visibility, passing) in [(45, 0), (46, 1)] {
    var traffic = parked_with([:commuter], visibility)
    expect traffic.wave_on(true) == (passing == 1)
    expect traffic.passing.size == passing
  }
}

test "a wave sends nobody at an oncoming car, and is forgotten once that has gone by" {
  var traffic = parked_with([:commuter], 50, oncoming: [Oncoming { start: 390 * meter }])
  expect not traffic.wave_on(true)
  run(edit traffic, :tuck_in, 20 * second)
  expect (traffic.queue.size, traffic.past.size) == (1, 0)
  expect traffic.wave_on(true)
  expect traffic.passing.size == 1
}

test "a wave that the first driver can't use doesn't go to the second" {
  var traffic = parked_with([:tractor, :roadster], 66)
  expect not traffic.wave_on(true)
  expect traffic.passing.is_empty()
  traffic.start_pass(true)
  expect traffic.passing.map(pass => pass.car.kind) == [:roadster]
}

test "a driver who is being overtaken stays put for a wave" {
  var traffic = parked_with([:tractor, :roadster], 70)
  run(edit traffic, :tuck_in, 1)
  expect not traffic.wave_on(true)
  expect kinds_of(traffic.queue) == [:tractor]
  run(edit traffic, :tuck_in, 10 * second)
  expect traffic.wave_on(true)
  expect traffic.queue.is_empty()
}
