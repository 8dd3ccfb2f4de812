fn commuter_held_for(ticks: Int) -> Car {
  Car { number: 0, kind: :commuter, nose: 0, waited: ticks, is_held_up: true }
}

test "a commuter honks after thirteen seconds, and then every four" {
  ticks = List.filled_by(23 * second, tick => tick)
  expect ticks.filter(tick => commuter_held_for(tick).is_honking()) == [260, 340, 420]
}

test "a driver who is no longer held up doesn't lean on the horn" {
  expect not Car { ..commuter_held_for(260), is_held_up: false }.is_honking()
}

test "a driver's margin shrinks to nothing with their patience" {
  expect [0, 130, 260, 900].map(ticks => commuter_held_for(ticks).margin()) == [10_000, 5000, 0, 0]
}

test "every vehicle comes to rest a standing gap behind a parked one" (kind: Kind) {
  var gap = 40 * meter, speed = kind.top_speed
  for _ in 0..8 * second {
    speed = min(kind.speed_up(speed), following_speed(gap, 0))
    gap -= speed
  }

  expect (gap, speed) == (standing_gap, 0)
}
