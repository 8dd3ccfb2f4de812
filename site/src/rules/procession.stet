// How cars that are in their own lane follow one another.
import ./car { Car, following_speed }
import ./pass { getaway_speed }
import ./truck { Truck, cruising_speed }
import ./units { meters_per_second }

// Drivers feel held up at this speed or less.
const crawling_speed = cruising_speed + meters_per_second

pub spec fn numbers(cars: [Car]) -> [Int] { cars.map(car => car.number) }

// Each car is wholly behind all those that are listed before it.
pub spec fn is_single_file(cars: [Car]) -> Bool {
  every later in 0..cars.size {
    every earlier in 0..later {
      cars[later].nose <= cars[earlier].nose - cars[earlier].kind.length
    }
  }
}

// It's the same vehicle a tick later, and has gone forward by no more than its own engine allows.
pub spec fn is_driven_on(from: Car, to: Car) -> Bool {
  to.number == from.number
    and to.kind == from.kind
    and 0 <= to.speed <= from.kind.top_speed
    and to.speed <= max(0, from.speed + from.kind.acceleration)
    and to.nose == from.nose + to.speed
}

pub spec fn are_driven_on(from: [Car], to: [Car]) -> Bool {
  to.size == from.size and every place in 0..from.size { is_driven_on(from[place], to[place]) }
}

// Patience runs down by a tick for each tick spent crawling, and never behind a parked truck.
pub spec fn spends_patience(from: Car, to: Car, truck: Truck) -> Bool {
  to.is_held_up == (to.speed <= crawling_speed and not truck.is_parked())
    and to.waited == from.waited + if to.is_held_up { 1 } else { 0 }
}

// A car with its nose here is wholly behind each overtaker that joined before it.
pub spec fn stays_behind(overtakers: [Car], number: Int, nose: Int) -> Bool {
  every other in overtakers {
    other.number >= number or nose <= other.nose - other.kind.length
  }
}

// The queue one tick later. The truck and the overtakers have already moved.
pub fn follow_truck(queue: [Car], truck: Truck, overtakers: [Car]) -> List<Car> {
  proved require is_single_file(queue) and every car in queue { car.nose <= truck.tail() }
  claim is_single_file(result) and every car in result { car.nose <= truck.tail() }
  claim numbers(result) == numbers(queue)
  claim are_driven_on(queue, result)
  claim every place, car in queue {
    if is_single_file(overtakers) and stays_behind(overtakers, car.number, car.nose) {
      stays_behind(overtakers, car.number, result[place].nose)
    }
  }

  claim every place, car in result { spends_patience(queue[place], car, truck) }

  var moved = List<Car>()
  for car in queue {
    behind_leader = match moved.last() {
      some(leader) => following_speed(leader.tail() - car.nose, leader.speed)
      none => following_speed(truck.tail() - car.nose, truck.speed)
    }

    speed = min(behind_leader, speed_among(car, overtakers))

    // Nobody blames a truck that has pulled over, even if they can't get past it.
    is_held_up = speed <= crawling_speed and not truck.is_parked()
    waited = if is_held_up { car.waited + 1 } else { car.waited }
    moved.push(Car { ..car, nose: car.nose + speed, speed, waited, is_held_up })
  }

  moved
}

// Nobody creeps up on the inside of a car that has pulled out ahead of them.
fn speed_among(car: Car, overtakers: [Car]) -> Int {
  claim result >= 0
  claim if is_single_file(overtakers) and stays_behind(overtakers, car.number, car.nose) {
    stays_behind(overtakers, car.number, car.nose + result)
  }

  free_speed = car.kind.speed_up(car.speed)
  nearest = overtakers.last_where(other => other.number < car.number) else return free_speed
  min(free_speed, following_speed(nearest.tail() - car.nose, nearest.speed))
}

// The cars that are past, one tick later.
pub fn drive_away(past: [Car]) -> List<Car> {
  proved require is_single_file(past)
  claim is_single_file(result) and numbers(result) == numbers(past)
  claim every place in 0..past.size {
    result[place].kind == past[place].kind
      and result[place].nose >= past[place].nose + getaway_speed
  }

  var moved = List<Car>()
  for car in past {
    var speed = car.kind.speed_up(car.speed)
    if moved.last() is some(leader) {
      speed = min(speed, following_speed(leader.tail() - car.nose, leader.speed))
    }

    speed = max(speed, getaway_speed)
    moved.push(Car { ..car, nose: car.nose + speed, speed, is_held_up: false })
  }

  moved
}
