// Everything on the lane. The claims in this file state SPEC.md's rules.
import ./car { Car, Kind, following_speed }
import ./lane { Lane }
import ./oncoming { Oncoming, oncoming_length, visible_gap }
import ./pass { Motion, Opening, Pass, clearance, getaway_speed, plan_pass }
import ./procession {
  are_driven_on, drive_away, follow_truck, is_single_file, numbers, spends_patience, stays_behind,
}
import ./truck { Drive, Truck, cruising_speed }
import ./units { meter }

// A new car appears this far behind the truck, or else this far behind the queue.
const joining_distance = 48 * meter
const joining_gap = 8 * meter

// What the truck offers a driver. It has pulled over if it's parked and means to stay there.
pub type Offer = nothing | pulled_over | waved_on

pub type Traffic {
  pub readonly lane: Lane,
  pub readonly oncoming: List<Oncoming>,
  pub readonly truck: Truck,
  pub readonly now: Int = 0,
  pub readonly joined: Int = 0,
  // A car goes through these three lists in turn. Each has the car that's farthest ahead first.
  pub readonly queue: List<Car> = [],
  pub readonly passing: List<Pass> = [],
  pub readonly past: List<Car> = [],
}
  // Every car that has joined is either past or still following, and none is counted twice.
  claim @joined == @past.size + @passing.size + @queue.size
  claim every number: Int {
    times_listed(number, @queue, @passing, @past) == if 0 <= number < @joined { 1 } else { 0 }
  }
  claim every car in @queue { 0 <= car.number < @joined }

  // Every pass began with a visible gap that was long enough for it.
  claim every pass in @passing {
    pass.needed_gap() <= visible_gap(@lane, @oncoming, pass.car, pass.start)
  }
  // It had the driver's margin to spare, too, unless they were waved on.
  claim every pass in @passing {
    pass.is_waved_on
      or pass.needed_gap() + pass.car.margin()
        <= visible_gap(@lane, @oncoming, pass.car, pass.start)
  }
  claim every pass in @passing {
    pass.start <= @now < pass.end() and @truck.nose <= pass.truck_limit
  }
  // Unless it's parked, the truck could drive flat out without spoiling a pass.
  claim every pass in @passing { allows_for_truck(pass, @truck, @now) }

  // The lists give the real order on the road, where no vehicle overlaps another.
  claim is_single_file(@queue) and every car in @queue { car.nose <= @truck.tail() }
  claim is_single_file(@past) and every car in @past { car.tail() >= @truck.nose }
  claim every later in 0..@passing.size {
    every earlier in 0..later { @passing[later].follows(@passing[earlier]) }
  }
  claim every pass in @passing {
    every car in @past { pass.lands_behind(car, @now) }
  }

  // Those who haven't pulled out are behind everyone who joined before them and is still following.
  claim every later in 0..@queue.size {
    every earlier in 0..later { @queue[earlier].number < @queue[later].number }
  }
  claim every pass in @passing {
    every car in @queue {
      if pass.car.number < car.number { car.nose <= pass.nose_at(@now) - pass.car.kind.length }
    }
  }

pub spec fn times_listed(number: Int, queue: [Car], passing: [Pass], past: [Car]) -> Int {
  numbers(queue).count(other => other == number)
    + passing.count(pass => pass.car.number == number)
    + numbers(past).count(other => other == number)
}

spec fn allows_for_truck(pass: Pass, truck: Truck, now: Int) -> Bool {
  (truck.is_parked() and pass.truck_limit == truck.nose)
    or pass.truck_limit >= truck.nose + (pass.end() - now) * cruising_speed
}

// The harm that the rule about gaps is there to prevent. From the start of a pass to its end, each
// oncoming car is either wholly behind the passing car or well in front of it.
pub proof fn nobody_meets_head_on(traffic: Traffic) {
  claim every pass in traffic.passing {
    every other in traffic.oncoming {
      every tick in pass.start..pass.end() + 1 {
        other.nose_at(tick) + oncoming_length < pass.car_at(tick).tail()
          or pass.car_at(tick).nose + clearance <= other.nose_at(tick)
      }
    }
  }
}

pub fn Traffic.new(take lane: Lane, take oncoming: List<Oncoming>, truck_nose: Int) -> Traffic {
  Traffic { lane, oncoming, truck: Truck { nose: truck_nose } }
}

// A car that has pulled out is still following until its pass is complete.
pub fn Traffic.following(self) -> Int {
  claim result + @past.size == @joined

  @queue.size + @passing.size
}

// Those cars, from the front. None has completed a pass, so they're in the order that they joined.
pub fn Traffic.followers(self) -> List<Car> {
  claim is_permutation(result, @passing.map(pass => pass.car) + @queue)
  claim every place in 1..result.size { result[place - 1].number <= result[place].number }

  (@passing.map(pass => pass.car) + @queue).sorted_by(car => car.number)
}

pub fn Traffic.join(edit self, kind: Kind) {
  claim @joined == old @joined + 1 and numbers(@queue) == numbers(old @queue) + [old @joined]
  claim identical(self, Traffic { ..old self, joined: @joined, queue: @queue })
  claim @queue[..@queue.size - 1] == old @queue and @queue.last()?.kind == kind
  claim @queue.last()?.waited == 0

  var nose = @truck.tail() - joining_distance
  if @queue.last() is some(last) { nose = min(nose, last.tail() - joining_gap) }
  if @passing.last() is some(pass) { nose = min(nose, pass.car_at(@now).tail() - joining_gap) }
  @queue.push(Car { number: @joined, kind, nose, speed: kind.top_speed })
  @joined += 1
}

// A pass that a driver begins by their own choice. A calm one passes only a truck that's parked
// with the button held, and it then has to wait.
pub spec fn Traffic.may_begin(self, pass: Pass, is_holding: Bool) -> Bool {
  pass.start == @now
    and not pass.is_waved_on
    and if is_holding and @truck.is_parked() {
      pass.truck_limit == @truck.nose
    } else {
      pass.car.is_fed_up()
    }
}

// Lets the first driver who is both willing and able start a pass. `is_holding` says that the
// player is holding the button, so that a truck that's parked means to stay there.
pub fn Traffic.start_pass(edit self, is_holding: Bool) {
  // Pulling out gets nobody past, and leaves the rest of the queue as it was.
  claim identical(@past, old @past) and @joined == old @joined
  claim every place, pass in old @passing { @passing.get(place) == pass }
  claim identical(self, old self) or any place in 0..(old @queue).size {
    @queue == (old @queue)[..place] + (old @queue)[place + 1..]
      and @passing.last()?.car == (old @queue)[place]
  }

  claim every pass in @passing[(old @passing).size..] { (old self).may_begin(pass, is_holding) }
  claim if @is_truck_held() { is_holding or old @is_truck_held() }
  claim is_holding or @ticks_held() == old @ticks_held()

  // The first driver has the first say, and goes if they decide to.
  claim if (old @queue).first() is some(driver) {
    (@queue.first() == driver) == ((old self).decide(driver, old @offer(is_holding)) is none)
  }

  for place in 0..@queue.size {
    pass = @decide(@queue[place], @offer(is_holding)) else continue
    _ = @queue.remove(place)
    @passing.push(pass)
    return
  }
}

fn Traffic.offer(self, is_holding: Bool) -> Offer {
  if is_holding and @truck.is_parked() { :pulled_over } else { :nothing }
}

// The pass that the first driver would begin for a wave, which only a truck that has pulled over
// can give.
pub fn Traffic.pass_if_waved(self, is_holding: Bool) -> Pass? {
  if @offer(is_holding) != :pulled_over { return none }
  @decide(try @queue.first(), :waved_on)
}

// Has the first driver begin that pass, and returns false if there isn't one.
pub fn Traffic.wave_on(edit self, is_holding: Bool) -> Bool {
  claim identical(self, Traffic { ..old self, queue: @queue, passing: @passing })
  claim if (old self).pass_if_waved(is_holding) is some(pass) {
    result and @queue == (old @queue)[1..] and @passing == old @passing + [pass]
  } else {
    not result and identical(self, old self)
  }

  pass = @pass_if_waved(is_holding) else return false
  _ = @queue.remove(0)
  @passing.push(pass)
  true
}

// One driver's decision. Anyone will pass a truck that has pulled over, but only someone who is out
// of patience will try one that hasn't. A wave takes away the driver's margin, and nothing else.
pub fn Traffic.decide(self, car: Car, offer: Offer) -> Pass? {
  proved require offer == :nothing or @truck.is_parked()

  claim if result is some(pass) {
    pass.car == car
      and pass.start == @now
      and @truck.nose <= pass.truck_limit
      and allows_for_truck(pass, @truck, @now)
      and pass.needed_gap() <= visible_gap(@lane, @oncoming, car, @now)
      and @has_room_for(pass)
  }

  claim if result is some(pass) {
    pass.is_waved_on == (offer == :waved_on)
      and (pass.is_waved_on
        or pass.needed_gap() + car.margin() <= visible_gap(@lane, @oncoming, car, @now))
      and (pass.truck_limit == @truck.nose) == (offer != :nothing)
      and (offer != :nothing or car.is_fed_up())
  }

  if offer == :nothing and not car.is_fed_up() { return none }
  is_waved_on = offer == :waved_on
  margin = if is_waved_on { 0 } else { car.margin() }
  opening = Opening {
    now: @now,
    truck: Motion { nose: @truck.nose, speed: if offer == :nothing { cruising_speed } else { 0 } },
    gap: visible_gap(@lane, @oncoming, car, @now) - margin,
    busy_until: @passing.last()?.end() else 0,
    is_waved_on,
  }

  pass = try plan_pass(car, opening, (tick, nose) => {
    leader = @leader_at(tick) else return car.kind.top_speed
    following_speed(leader.tail() - nose, leader.speed)
  })

  if @has_room_for(pass) { pass } else { none }
}

// The least that the last car to pull out will have done by some tick.
fn Traffic.leader_at(self, tick: Int) -> Car? {
  if @passing.last() is some(pass) { return pass.car_at(tick) }
  car = try @past.last()
  Car { ..car, nose: car.nose + (tick - @now) * getaway_speed, speed: getaway_speed }
}

fn Traffic.has_room_for(self, pass: Pass) -> Bool {
  @passing.all(leader => pass.follows(leader)) and @past.all(car => pass.lands_behind(car, @now))
}

// Whether someone who is passing counts on the truck staying where it is.
pub fn Traffic.is_truck_held(self) -> Bool { @passing.any(pass => pass.truck_limit == @truck.nose) }

// How many more ticks the truck has to wait for them.
pub fn Traffic.ticks_held(self) -> Int {
  claim result >= 0 and (result > 0) == @is_truck_held()
  claim every pass in @passing {
    pass.truck_limit != @truck.nose or pass.end() <= @now + result
  }

  claim result == 0 or any pass in @passing {
    pass.truck_limit == @truck.nose and pass.end() == @now + result
  }

  last = @passing.last_where(pass => pass.truck_limit == @truck.nose) else return 0
  last.end() - @now
}

// Moves everything on by a tick.
pub fn Traffic.advance(edit self, drive: Drive) {
  claim @now == old @now + 1 and @joined == old @joined
  claim are_driven_on(old @queue, @queue)
  claim old @truck.nose <= @truck.nose <= old @truck.nose + cruising_speed
  claim if drive == :tuck_in or not old @is_truck_held() { @truck == (old @truck).after(drive) }
  claim if old @is_truck_held() { old @truck.is_parked() and @truck.is_parked() }
  claim if drive != :tuck_in and old @is_truck_held() { @truck == old @truck }
  claim if drive != :tuck_in { @ticks_held() == max(0, old @ticks_held() - 1) }
  claim every place, car in @queue { spends_patience((old @queue)[place], car, @truck) }
  claim if @truck.is_parked() {
    every place, car in @queue {
      not car.is_held_up and car.waited == (old @queue)[place].waited
    }
  }

  // The order changes only when a pass is completed, which puts that car last among those past.
  claim numbers(@queue) == numbers(old @queue)
  claim if (old @passing).first() is some(pass) and pass.end() == @now {
    numbers(@past) == numbers(old @past) + [pass.car.number] and @passing == (old @passing)[1..]
  } else {
    numbers(@past) == numbers(old @past) and @passing == old @passing
  }

  @now += 1

  // The truck never pulls out on someone who is passing it.
  truck = @truck.after(drive)
  if @passing.all(pass => truck.nose <= pass.truck_limit) { @truck = truck }

  @past = drive_away(@past)
  prove every pass in @passing {
    every car in @past { pass.lands_behind(car, @now) }
  }

  // The overtakers have only gone forward, and in file, so whoever was behind them still is.
  overtakers = @passing.map(pass => pass.car_at(@now))
  prove every pass in @passing { pass.nose_at(@now - 1) <= pass.nose_at(@now) }
  prove is_single_file(overtakers)
  prove every car in @queue { stays_behind(overtakers, car.number, car.nose) }
  @queue = follow_truck(@queue, @truck, overtakers)
  prove every car in @queue { stays_behind(overtakers, car.number, car.nose) }

  if not @passing.is_empty() and @passing[0].end() == @now {
    // Each later pass keeps behind this one until its own end, so it will have room to pull in.
    prove every place in 1..@passing.size {
      @passing[place].nose_at(@passing[place].end())
        <= @passing[0].nose_at(@passing[place].end()) - @passing[0].car.kind.length
    }

    car = @passing.remove(0).car_at(@now)
    prove every pass in @passing { pass.lands_behind(car, @now) }  // This keeps the proof quick.
    @past.push(car)
  }
}
