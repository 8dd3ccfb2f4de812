import ./inspection { round_for }

test "a truck that never yields empties every bin in time, and earns one star" {
  round = Round(each(Day.all)).played(_ => false)
  expect round.outcome() == :on_time and round.stars() == 1
  expect round.bins_collected == round.route.bins.size
  expect round.traffic.joined == round.route.arrivals.sum(arrival => arrival.kinds.size)
}

test "a truck that never moves hears no honks, and earns nothing" {
  round = Round(each(Day.all)).played(_ => true)
  expect round.outcome() == :too_late and round.seconds_left() == 0
  expect (round.honks(), round.bins_collected, round.stars()) == (0, 0, 0)
}

test "letting go after the first driver pulls out keeps the second one behind" {
  var round = Round(:monday)
  while round.traffic.truck.nose < 152 * meter { round.step(false) }
  while round.outcome() is none and round.traffic.passing.is_empty() { round.step(true) }
  while round.outcome() is none and round.traffic.past.is_empty() { round.step(false) }
  expect round.traffic.truck.is_parked()
  expect (round.traffic.past.size, round.traffic.queue.size) == (1, 1)
}

// The numbers of the vehicles in the truck's lane, sorted by where they really are. The truck
// is -1.
fn order_on_road(traffic: Traffic) -> List<Int> {
  cars = (traffic.queue + traffic.past).map(car => (car.nose, car.number))
  (cars + [(traffic.truck.nose, -1)]).sorted().map(((_, number)) => number)
}

// Each of `spells` is a number of ticks, for which the button is in turn let go and held.
test "however the button is pressed, only a completed pass changes the order" (
  shift: Shift,
  spells: [u8; 12],
) {
  set_time_limit(120s)
  var round = round_for(shift)
  for index, ticks in spells {
    for _ in 0..Int(ticks) {
      joined = round.traffic.joined
      before = order_on_road(round.traffic)
      was_passing = round.traffic.passing.map(pass => pass.car.number)
      round.step(index % 2 == 1)
      after = order_on_road(round.traffic).filter(number => number < joined)
      is_passing = round.traffic.passing.map(pass => pass.car.number)
      expect before.filter(number => not is_passing.has(number))
        == after.filter(number => not was_passing.has(number))
    }
  }
}

// Two short stops leave time to finish on any day, even if the truck then has to wait for a pass.
test "a round with stops empties each bin once, and is joined by just the day's vehicles" (
  day: Day,
  stops: [(u16, u8); 2],
) {
  set_time_limit(120s)
  var round = Round(day)
  for (driving, holding) in stops {
    for _ in 0..Int(driving) % 800 { round.step(false) }
    for _ in 0..Int(holding) % 32 { round.step(true) }
  }

  while round.outcome() is none { round.step(false) }
  expect round.outcome() == :on_time

  emptied =
    round.events.filter_map(event => if event.what is :collected(bin) { some(bin) } else { none })
  expect emptied == List.filled_by(day.route().bins.size, bin => bin)

  traffic = round.traffic
  cars = traffic.past + traffic.passing.map(pass => pass.car) + traffic.queue
  expect cars.sorted_by(car => car.number).map(car => car.kind)
    == day.route().arrivals.flat_map(arrival => arrival.kinds)
}

test "a driver who follows another out doesn't stop dead to let them draw clear" {
  var round = Round(:wednesday)
  for _ in 0..1398 { round.step(false) }
  for _ in 0..30 * second {
    round.step(true)
    for pass in round.traffic.passing {
      expect pass.car.speed - pass.car_at(pass.start + 1).speed <= 100
    }
  }

  expect round.traffic.past.size >= 2
}

// Drives on to the end with the button up, and expects the same Spare all the way.
fn expect_steady_spare(edit round: Round, spare: Int?) {
  while round.outcome() is none {
    expect round.spare() == spare
    round.step(false)
  }

  expect round.spare() == spare and round.score()?.seconds_left == spare
}

test "without a stop, each day's Spare stays put, and its honks are as they always were" {
  day = each(Day.all)
  var round = Round(day)
  expect_steady_spare(edit round, [42, 31, 34, 30, 38][Int(day)])
  expect round.honks() == [50, 103, 106, 95, 110][Int(day)]
}

test "Thursday can afford a stop of exactly 30 seconds, and not a tick more" {
  var round = Round(:thursday)
  for _ in 0..30 * second { round.step(true) }
  var late = copy round
  expect_steady_spare(edit round, 0)
  expect (round.stars(), round.honks()) == (1, 96)

  late.step(true)
  expect late.outcome() is none
  expect_steady_spare(edit late, none)
  expect late.outcome() == :too_late
}

test "Spare allows for the drivers that the truck has to wait for" {
  var round = Round(:monday)
  for tick in 0..17 * second { round.step(tick >= 16 * second) }
  expect round.traffic.passing.size == 2 and round.traffic.is_truck_held()
  expect_steady_spare(edit round, 37)
}

test "however the button has been pressed, Spare is what the report then gives" (
  shift: Shift,
  head_start: u8,
  spells: [u8; 5],
) {
  set_time_limit(120s)
  var round = round_for(shift)
  for _ in 0..5 * Int(head_start) { round.step(false) }
  for index, ticks in spells {
    for _ in 0..Int(ticks) { round.step(index % 2 == 0) }
  }

  expect_steady_spare(edit round, round.spare())
}

test "a round that's started afresh plays as a new one does" {
  day = each(Day.all)
  again = Round(day).played(round => round.traffic.now % 200 < 50).afresh()
  expect again.played(_ => false).events == Round(day).played(_ => false).events
}
