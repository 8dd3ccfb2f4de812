import ./fixtures { stopped_after }
import ./inspection { round_for }

test "a truck that never yields empties every bin in time, and earns one star" {
  round = Round(each(Day.all)).played(_ => false)
  expect round.outcome() == :on_time and round.stars() == 1
  expect round.bins_collected == round.route.bins.size
  expect round.traffic.joined == round.route.arrivals.sum(arrival => arrival.kinds.size)
}

test "a truck that never moves hears no honks, and earns nothing" {
  round = Round(each(Day.all)).played(_ => true)
  expect round.outcome() == :too_late and round.seconds_left() == 0
  expect (round.honks(), round.bins_collected, round.stars()) == (0, 0, 0)
}

test "letting go after the first driver pulls out keeps the second one behind" {
  var round = Round(:monday)
  while round.traffic.truck.nose < 152 * meter { round.step(false) }
  while round.outcome() is none and round.traffic.passing.is_empty() { round.step(true) }
  while round.outcome() is none and round.traffic.past.is_empty() { round.step(false) }
  expect round.traffic.truck.is_parked()
  expect (round.traffic.past.size, round.traffic.queue.size) == (1, 1)
}

// The numbers of the vehicles in the truck's lane, sorted by where they really are. The truck
// is -1.
fn order_on_road(traffic: Traffic) -> List<Int> {
  cars = (traffic.queue + traffic.past).map(car => (car.nose, car.number))
  (cars + [(traffic.truck.nose, -1)]).sorted().map(((_, number)) => number)
}

// Each of `spells` is a number of ticks, for which the button is in turn let go and held.
test "however the button is pressed, only a completed pass changes the order" (
  shift: Shift,
  spells: [u8; 12],
) {
  set_time_limit(120s)
  var round = round_for(shift)
  for index, ticks in spells {
    for _ in 0..Int(ticks) {
      joined = round.traffic.joined
      before = order_on_road(round.traffic)
      was_passing = round.traffic.passing.map(pass => pass.car.number)
      round.step(index % 2 == 1)
      after = order_on_road(round.traffic).filter(number => number < joined)
      is_passing = round.traffic.passing.map(pass => pass.car.number)
      expect before.filter(number => not is_passing.has(number))
        == after.filter(number => not was_passing.has(number))
    }
  }
}

// Two short stops leave time to finish on any day, even if the truck then has to wait for a pass.
test "a round with stops empties each bin once, and is joined by just the day's vehicles" (
  day: Day,
  stops: [(u16, u8); 2],
) {
  set_time_limit(120s)
  var round = Round(day)
  for (driving, holding) in stops {
    for _ in 0..Int(driving) % 800 { round.step(false) }
    for _ in 0..Int(holding) % 32 { round.step(true) }
  }

  while round.outcome() is none { round.step(false) }
  expect round.outcome() == :on_time

  emptied =
    round.events.filter_map(event => if event.what is :collected(bin) { some(bin) } else { none })
  expect emptied == List.filled_by(day.route().bins.size, bin => bin)

  traffic = round.traffic
  cars = traffic.past + traffic.passing.map(pass => pass.car) + traffic.queue
  expect cars.sorted_by(car => car.number).map(car => car.kind)
    == day.route().arrivals.flat_map(arrival => arrival.kinds)
}

test "a driver who follows another out doesn't stop dead to let them draw clear" {
  var round = Round(:wednesday)
  for _ in 0..1398 { round.step(false) }
  for _ in 0..30 * second {
    round.step(true)
    for pass in round.traffic.passing {
      expect pass.car.speed - pass.car_at(pass.start + 1).speed <= 100
    }
  }

  expect round.traffic.past.size >= 2
}

// Drives on to the end with the button up, and expects the same Spare all the way.
fn expect_steady_spare(edit round: Round, spare: Int?) {
  while round.outcome() is none {
    expect round.spare() == spare
    round.step(false)
  }

  expect round.spare() == spare and round.score()?.seconds_left == spare
}

test "without a stop, each day's Spare stays put, and its honks are as they always were" {
  day = each(Day.all)
  var round = Round(day)
  expect_steady_spare(edit round, [42, 31, 34, 30, 38][Int(day)])
  expect round.honks() == [50, 103, 106, 95, 110][Int(day)]
}

test "Thursday can afford a stop of exactly 30 seconds, and not a tick more" {
  var round = Round(:thursday)
  for _ in 0..30 * second { round.step(true) }
  var late = copy round
  expect_steady_spare(edit round, 0)
  expect (round.stars(), round.honks()) == (1, 96)

  late.step(true)
  expect late.outcome() is none
  expect_steady_spare(edit late, none)
  expect late.outcome() == :too_late
}

test "Spare allows for the drivers that the truck has to wait for" {
  var round = stopped_after(:weekday(:monday), 16 * second, holding: second)
  expect round.traffic.passing.size == 2 and round.traffic.is_truck_held()
  expect_steady_spare(edit round, 37)
}

test "however the button has been pressed, Spare is what the report then gives" (
  shift: Shift,
  head_start: u8,
  spells: [u8; 5],
) {
  set_time_limit(120s)
  var round = round_for(shift)
  for _ in 0..5 * Int(head_start) { round.step(false) }
  for index, ticks in spells {
    for _ in 0..Int(ticks) { round.step(index % 2 == 0) }
  }

  expect_steady_spare(edit round, round.spare())
}

test "a round that's started afresh plays as a new one does" {
  day = each(Day.all)
  again = Round(day).played(round => round.traffic.now % 200 < 50).afresh()
  expect again.played(_ => false).events == Round(day).played(_ => false).events
}

fn play_for(edit round: Round, seconds: Int, is_holding: Bool) {
  for _ in 0..seconds * second { round.step(is_holding) }
}

fn past_and_following(round: Round) -> (Int, Int) {
  (round.traffic.past.size, round.traffic.following())
}

test "without a wave, Monday's commuters sit behind the truck while Spare runs down" {
  var round = stopped_after(:weekday(:monday), 10 * second)
  expect round.spare() == 32
  play_for(edit round, 20, true)
  expect past_and_following(round) == (0, 2) and round.spare() == 12
}

test "a wave sends Monday's first commuter at once, and the second goes by its own choice" {
  var round = stopped_after(:weekday(:monday), 10 * second)
  round.wave(true)
  expect round.traffic.passing.map(pass => (pass.car.number, pass.start)) == [(0, 20 * second)]
  play_for(edit round, 2, true)
  expect round.traffic.passing.map(pass => pass.is_waved_on) == [true, false]
  play_for(edit round, 3, true)
  expect past_and_following(round) == (2, 0) and (round.honks(), round.spare()) == (0, 27)
}

test "the truck waits for a van that was waved on, and the round is scored as any other" {
  var round = stopped_after(:weekday(:thursday), 8 * second)
  round.wave(true)
  play_for(edit round, 1, true)
  expect round.traffic.is_truck_held()
  expect_steady_spare(edit round, 16)
  expect (round.stars(), round.honks(), past_and_following(round)) == (1, 45, (3, 7))
}

test "each of lane 3's commuters needs a wave of their own" {
  var round = stopped_after(:weekend(3), 28 * second)
  expect past_and_following(round) == (1, 5)
  round.wave(true)
  play_for(edit round, 10, true)
  expect past_and_following(round) == (2, 4)
  round.wave(true)
  play_for(edit round, 5, true)
  expect past_and_following(round) == (3, 3)
}

test "of 363 ten-second stops with someone waiting, a wave is offered on the 9 where it works" {
  set_time_limit(120s)
  var stops = 0, offered = 0
  for day in Day.all {
    var driven = Round(day)
    while driven.outcome() is none {
      play_for(edit driven, 1, false)
      var round = copy driven
      play_for(edit round, 10, true)
      waiting = round.traffic.queue.size
      is_offered = round.can_wave(true)
      round.wave(true)
      expect is_offered == (round.traffic.queue.size < waiting)
      if waiting > 0 and round.outcome() is none { stops += 1 }
      if is_offered { offered += 1 }
    }
  }

  expect (stops, offered) == (363, 9)
}

test "a wave does nothing before the truck is parked, with the button up, or after closing time" {
  var round = Round(:monday)
  for tick in 0..120 * second {
    if tick == 5 * second or tick == 20 * second { round.wave(false) }
    if tick == 10 * second + second / 4 { round.wave(true) }
    round.step(tick >= 10 * second)
  }

  round.wave(true)
  expect past_and_following(round) == (0, 2) and round.traffic.passing.is_empty()
  expect not round.events.any(event => event.what == :waved)
}

// A driver who is out of patience has no margin either, so they show what a wave should do.
test "a waved driver goes just when one with no patience left would, and Spare allows for it" (
  shift: Shift,
  head_start: u8,
  spells: [u8; 8],
) {
  set_time_limit(120s)
  var round = round_for(shift)
  for _ in 0..5 * Int(head_start) { round.step(false) }
  for index, ticks in spells {
    for _ in 0..Int(ticks) { round.step(index % 3 != 2) }
    if round.outcome() is not none
        or not round.traffic.truck.is_parked()
        or round.traffic.queue.is_empty() {
      expect not round.can_wave(true)
      continue
    }

    driver = copy round.traffic.queue[0]
    would_go =
      round.traffic.decide(Car { ..driver, waited: driver.kind.patience }, :pulled_over) is not none
    expect round.can_wave(true) == would_go
    heard = round.events.size
    round.wave(true)
    expect round.traffic.passing.any(pass => pass.car == driver) == would_go
    expect (round.events.size > heard) == would_go
  }

  expect_steady_spare(edit round, round.spare())
}
