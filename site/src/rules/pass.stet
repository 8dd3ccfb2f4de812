// An overtaking move. The driver plans all of it before pulling out and then keeps to the plan, so
// the road that it takes is known exactly.
import ./car { Car, Kind, standing_gap }
import ./truck { truck_length }
import ./units { meter, meters_per_second }

// Everything that comes the other way does this speed, and drivers allow for it even when they
// can't see anything coming.
pub const oncoming_speed = 8 * meters_per_second

// A car that's past never goes slower than this, so the next driver can count on room to pull in.
pub const getaway_speed = 8 * meters_per_second

// A pass ends with at least this much road both behind the car and in front of it.
pub const clearance = 4 * meter

// A driver won't start a pass that would have them lose more speed than this in one tick.
const hardest_braking = 2 * meters_per_second

pub data Motion { nose: Int, speed: Int }

// Whether this kind of vehicle can get from one motion to the next in a tick.
spec fn is_drivable(kind: Kind, from: Motion, to: Motion) -> Bool {
  0 <= to.speed <= kind.top_speed
    and to.speed <= max(0, from.speed + kind.acceleration)
    and to.speed >= from.speed - 2 * meters_per_second
    and to.nose == from.nose + to.speed
}

pub type Pass {
  // This is the car as it was when it pulled out, at the tick `start`.
  pub readonly car: Car,
  pub readonly start: Int,
  // The path has an entry for each tick from `start` until the car is back in its lane.
  path: List<Motion>,
  // The plan counts on the truck's nose getting no farther than this.
  pub readonly truck_limit: Int,
  // The driver pulled out because the crew waved them on.
  pub readonly is_waved_on: Bool,
}
  claim @path.size >= 2 and @path[0] == Motion { nose: @car.nose, speed: @car.speed }
  // The plan asks no more of the vehicle than its own engine and brakes can give.
  claim every i in 1..@path.size { is_drivable(@car.kind, @path[i - 1], @path[i]) }
  claim every motion in @path { motion.nose <= @path[@path.size - 1].nose }
  // It ends with the whole car clear of the truck.
  claim @path[@path.size - 1].nose - @car.kind.length >= @truck_limit + clearance

// The tick at which the pass is complete.
pub fn Pass.end(self) -> Int { @start + @path.size - 1 }

// Where the car's nose is by then.
pub fn Pass.finish(self) -> Int { @path[@path.size - 1].nose }

// The gap that the pass needs: the road that the car covers, the road that something coming the
// other way covers meanwhile, and the clearance between them.
pub fn Pass.needed_gap(self) -> Int { gap_for(@finish() - @car.nose, @end() - @start) }

fn gap_for(distance: Int, ticks: Int) -> Int { distance + ticks * oncoming_speed + clearance }

// The car at some tick. After the pass ends, this is the least that it will have done.
pub fn Pass.car_at(self, tick: Int) -> Car {
  claim result.nose == @nose_at(tick) and result.number == @car.number and result.kind == @car.kind

  if tick > @end() {
    return Car { ..@car, nose: @finish() + (tick - @end()) * getaway_speed, speed: getaway_speed }
  }

  motion = @path[max(0, tick - @start)]
  Car { ..@car, nose: motion.nose, speed: motion.speed }
}

// Claims use this in place of `car_at`, since its arithmetic can't overflow.
pub spec fn Pass.nose_at(self, tick: Int) -> Int {
  index = max(0, min(tick - @start, @path.size - 1))
  @path[index].nose + max(0, tick - @start - index) * getaway_speed
}

// Whether this pass keeps behind one that began earlier, all the way, and ends after it.
pub fn Pass.follows(self, leader: Pass) -> Bool {
  claim result
    == (@end() > leader.end() and every tick in @start..@end() + 1 {
      @nose_at(tick) <= leader.nose_at(tick) - leader.car.kind.length
    })

  for tick in @start..@end() + 1 {
    if @car_at(tick).nose > leader.car_at(tick).tail() { return false }
  }

  @end() > leader.end()
}

// Whether there will be room to pull in behind a car that's already past.
pub fn Pass.lands_behind(self, car: Car, now: Int) -> Bool {
  @finish() <= car.tail() + (@end() - now) * getaway_speed
}

// What a driver has to work with.
pub data Opening {
  now: Int,
  // The driver expects the truck to go on at this speed, or slower.
  truck: Motion,
  gap: Int,
  // The pass can't end until after this tick, because of one that's ahead of it.
  busy_until: Int = 0,
  is_waved_on: Bool = false,
}

// Plans the quickest pass, or gives none if that needs more than the opening's gap, or a sudden
// stop. Given a tick and the car's nose, `speed_limit` says how fast the cars in front let it go.
pub fn plan_pass(car: Car, opening: Opening, speed_limit: fn(Int, Int) -> Int) -> Pass? {
  claim if result is some(pass) {
    pass.car == car
      and pass.start == opening.now
      and pass.needed_gap() <= opening.gap
      and pass.is_waved_on == opening.is_waved_on
  }

  claim if result is some(pass) {
    pass.truck_limit == opening.truck.nose + (pass.end() - pass.start) * max(0, opening.truck.speed)
  }

  var motion = Motion { nose: car.nose, speed: car.speed }
  var path: List<Motion> = [motion]
  var truck_limit = opening.truck.nose
  loop {
    invariant path.size >= 1 and path[path.size - 1] == motion
    invariant path[0] == Motion { nose: car.nose, speed: car.speed }
    invariant every i in 1..path.size { is_drivable(car.kind, path[i - 1], path[i]) }
    invariant every earlier in path { earlier.nose <= motion.nose }
    invariant truck_limit == opening.truck.nose + (path.size - 1) * max(0, opening.truck.speed)

    tick = opening.now + path.size - 1
    speed = speed_limit(tick, motion.nose).clamp(0, car.kind.speed_up(motion.speed))
    if speed < motion.speed - hardest_braking { return none }
    motion = Motion { nose: motion.nose + speed, speed }
    path.push(motion)
    truck_limit += max(0, opening.truck.speed)

    if gap_for(motion.nose - car.nose, path.size - 1) > opening.gap { return none }
    if motion.nose - car.kind.length >= truck_limit + clearance and tick >= opening.busy_until {
      return Pass { car, start: opening.now, path, truck_limit, is_waved_on: opening.is_waved_on }
    }
  }
}

// The gap that a vehicle needs from a standstill, right behind the parked truck.
pub fn standing_need(kind: Kind) -> Int {
  truck = Motion { nose: standing_gap + truck_length, speed: 0 }
  opening = Opening { now: 0, truck, gap: 1000 * meter }
  pass = plan_pass(Car { number: 0, kind, nose: 0 }, opening, (_, _) => kind.top_speed)
  pass?.needed_gap() else panic("anything can pass a parked truck within a kilometer")
}
