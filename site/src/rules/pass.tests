import ./car { following_speed }

fn open_road_pass(kind: Kind, speed: Int, gap: Int) -> Pass? {
  opening = Opening { now: 100, truck: Motion { nose: 9500, speed }, gap }
  plan_pass(Car { number: 0, kind, nose: 0, speed }, opening, (_, _) => kind.top_speed)
}

// The nose has 2.5 + 7 + 4 + 4.2 = 17.7 m to go. In n ticks it covers 10 * n * (n + 1) / 2 mm,
// which is just that when n is 59. An oncoming car covers 23.6 m meanwhile, and 4 m stay clear.
test "a commuter needs 45.3 m to pass the parked truck, and not a millimeter less" {
  pass = open_road_pass(:commuter, 0, 45_300) else panic("the gap is long enough")
  expect (pass.end(), pass.finish(), pass.needed_gap()) == (159, 17_700, 45_300)
  expect open_road_pass(:commuter, 0, 45_299) is none
}

test "a slower vehicle needs a longer gap" {
  // These take 42, 59 and 104 ticks, and cover 18.06, 17.7 and 21.84 m.
  expect [Kind.roadster, Kind.commuter, Kind.tractor].map(standing_need) == [38_860, 45_300, 67_440]
}

test "a moving truck takes far more road to pass" (kind: Kind) {
  pass = open_road_pass(kind, 350, 1000 * meter) else panic("the gap is long enough")
  expect pass.needed_gap() > standing_need(kind) + 10 * meter
  expect pass.truck_limit == 9500 + 350 * (pass.end() - 100)
}

test "a pass that would catch up with the one ahead doesn't follow it" {
  tractor = open_road_pass(:tractor, 0, 1000 * meter) else panic("the gap is long enough")
  roadster = Car { number: 1, kind: :roadster, nose: -10 * meter }
  opening = Opening {
    now: 100,
    truck: Motion { nose: 9500, speed: 0 },
    gap: 1000 * meter,
    busy_until: tractor.end(),
  }

  flat_out = plan_pass(roadster, opening, (_, _) => 950)
  careful = plan_pass(roadster, opening, (tick, nose) => {
    following_speed(tractor.car_at(tick).tail() - nose, tractor.car_at(tick).speed)
  })

  expect flat_out?.follows(tractor) == false
  expect careful?.follows(tractor) == true

  // Nobody plans to brake only when they've reached the trailer.
  expect plan_pass(roadster, opening, (tick, nose) => tractor.car_at(tick).tail() - nose) is none
}
