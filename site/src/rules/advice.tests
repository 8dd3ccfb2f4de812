import ./car { Kind }
import ./fixtures { drive_for, long_straight, parked_with }
import ./inspection { round_for }
import ./oncoming { Oncoming }
import ./round { Round }
import ./shift { Shift }
import ./units { second }
import ./week { Day }

test "a driver pulls out at just those spots that the advice calls good" {
  kind = each(Kind.all)
  lane = Round(:monday).traffic.lane
  var passes = 0
  for meters in 260..380 {
    var traffic = parked_with([kind], lane, nose: meters * meter)
    view = outlook(traffic) else panic("the driver has caught up")
    traffic.start_pass(true)
    has_gone = traffic.queue.is_empty()
    expect is_good_spot(lane, view.driver, meters * meter) == has_gone
    expect view.prospect == if has_gone { :clear } else { :short_view }
    if has_gone { passes += 1 }
  }

  expect 10 < passes < 80
}

test "a tractor's stretch of good shoulder ends sooner than a roadster's" {
  // The view ends with the lane, at 200 m, and the driver's nose is 9.5 m behind the truck's.
  lane = Lane([:straight(200)], 120)
  stretches = [Kind.tractor, Kind.roadster].map(
    kind => good_stretches(lane, Car { number: 0, kind, nose: 0 }, 100 * meter)
  )
  expect stretches == [[(30, 132)], [(30, 160)]]
}

test "in the fog, the shoulder isn't green where the view falls short between two whole meters" {
  lane = Lane([:straight(400)], 54)
  driver = Car { number: 0, kind: :commuter, nose: 0, waited: 50 }
  expect is_good_spot(lane, driver, 100_000) and is_good_spot(lane, driver, 101_000)
  expect not is_good_spot(lane, driver, 100_400)
  expect good_stretches(lane, driver, 100 * meter).is_empty()
  expect good_stretches(lane, Car { ..driver, waited: 60 }, 100 * meter) == [(30, 229)]
}

test "the advice blames an oncoming car when it's all that is in the way" {
  traffic = parked_with([:commuter], long_straight(120), nose: 100 * meter, oncoming: [
    Oncoming { start: 280 * meter },
  ])
  view = outlook(traffic) else panic("the driver has caught up")
  expect (view.sees, view.wants, view.prospect) == (29_500, 55_300, :car_coming)
}

// Whether the first driver would pull out on this tick, with the button held.
fn goes_now(take traffic: Traffic) -> Bool {
  driver = traffic.queue[0]
  traffic.start_pass(true)
  traffic.passing.any(pass => pass.car == driver)
}

// Whether they would in the end, once anything that's coming or overtaking them has gone by.
fn goes_if_held(take traffic: Traffic) -> Bool {
  number = traffic.queue[0].number
  for _ in 0..60 * second {
    drive_for(edit traffic, :tuck_in, 1)
    if traffic.passing.any(pass => pass.car.number == number) { return true }
  }

  false
}

fn gap_after_parking(take traffic: Traffic) -> Int {
  while not traffic.truck.is_parked() { traffic.advance(:tuck_in) }
  driver = Car { ..traffic.queue[0], nose: traffic.truck.tail() - standing_gap }
  visible_gap(traffic.lane, traffic.oncoming, driver, traffic.now)
}

fn expect_true_advice(traffic: Traffic) {
  expect (outlook(traffic) is none) == traffic.queue.is_empty()
  view = outlook(traffic) else return
  driver = view.driver
  if traffic.truck.is_parked() { expect view.is_clear() == goes_now(traffic) }
  if view.is_clear() { expect goes_if_held(traffic) }

  expect match view.prospect {
    :clear => traffic.passing.all(pass => pass.car_at(traffic.now).tail() >= driver.nose)
    :short_view => traffic.lane.sight(driver.nose) < view.wants
    :car_coming => traffic.oncoming.any(other => {
      driver.tail() - 4400 <= other.nose_at(traffic.now) < driver.nose + view.wants
    })
    :gap_closing => gap_after_parking(traffic) < view.wants <= view.sees
    :waiting_turn => not traffic.passing.is_empty()
    :catching_up => driver.speed > 0 and driver.nose < traffic.truck.tail() - standing_gap
  }
}

// The truck first drives for long enough to gather a procession. Then each of `spells` is a number
// of ticks, for which the button is in turn held and let go.
fn check_advice(shift: Shift, head_start: Int, spells: [u8]) {
  var round = round_for(shift)
  for _ in 0..head_start { round.step(false) }
  for index, ticks in spells {
    for _ in 0..Int(ticks) {
      round.step(index % 2 == 0)
      expect_true_advice(round.traffic)
    }
  }
}

test "in a procession, the advice says what the first driver does, and why" (
  shift: Shift,
  head_start: u8,
  spells: [u8; 6],
) {
  set_time_limit(120s)
  check_advice(shift, 7 * Int(head_start), spells)
}

test "the advice is true all through the wedding party's passes" {
  check_advice(:weekday(:friday), each(1451, 1502), [250, 0, 250])
}

test "the advice is true all through a round with no stops" {
  var round = Round(each(Day.all)), green_ticks = 0
  while round.outcome() is none {
    round.step(false)
    expect_true_advice(round.traffic)
    if outlook(round.traffic)?.is_clear() == true { green_ticks += 1 }
  }

  expect green_ticks > 5 * second
}

test "a long stop on the green gets the first driver past, whoever is behind them" {
  var round = Round(each(Day.all)), stops = 0
  while round.outcome() is none {
    for _ in 0..7 { round.step(false) }
    var traffic = copy round.traffic
    driver = round.traffic.queue.first() else continue
    drive_for(edit traffic, :tuck_in, second)
    nose = traffic.truck.nose
    green = good_stretches(traffic.lane, driver, nose)
    if not green.any(((first, last)) => first * meter <= nose <= last * meter) { continue }

    drive_for(edit traffic, :tuck_in, 30 * second)
    expect traffic.past.any(car => car.number == driver.number)
    stops += 1
  }

  expect stops > 10
}

test "the advice isn't green if an oncoming car will close the gap while the truck brakes" {
  var round = Round(:wednesday)
  for _ in 0..1300 { round.step(false) }
  expect outlook(round.traffic)?.prospect == :gap_closing
  for _ in 0..second { round.step(true) }
  expect outlook(round.traffic)?.prospect == :car_coming
}
