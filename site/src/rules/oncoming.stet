// The traffic that comes the other way, and the gap that it leaves.
import ./car { Car }
import ./lane { Lane }
import ./pass { oncoming_speed }

pub const oncoming_length = 4400

// An oncoming car never changes its speed, so where its nose began says where it is at any tick.
pub data Oncoming { start: Int }

pub fn Oncoming.nose_at(self, tick: Int) -> Int { @start - tick * oncoming_speed }

pub fn Oncoming.has_gone_by(self, car: Car, tick: Int) -> Bool {
  @nose_at(tick) + oncoming_length < car.tail()
}

// The stretch of the other lane that a driver can see to be empty. It ends at a bend, in the fog
// or at an oncoming car, whichever is nearest. It's negative while a car is alongside.
pub fn visible_gap(lane: Lane, oncoming: [Oncoming], car: Car, tick: Int) -> Int {
  claim result <= lane.sight(car.nose)
  claim every other in oncoming {
    other.has_gone_by(car, tick) or car.nose + result <= other.nose_at(tick)
  }

  claim result == lane.sight(car.nose) or any other in oncoming {
    not other.has_gone_by(car, tick) and car.nose + result == other.nose_at(tick)
  }

  var gap = lane.sight(car.nose)
  for other in oncoming {
    if not other.has_gone_by(car, tick) { gap = min(gap, other.nose_at(tick) - car.nose) }
  }

  gap
}
