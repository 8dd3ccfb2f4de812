// Where it's worth stopping the truck. The weekend's lanes are picked by what's here, so an edit
// can put another road behind a saved best. The checksum in inspection.tests fails if it does.
import ./car { Car, Kind, standing_gap }
import ./lane { Lane }
import ./pass { standing_need }
import ./traffic { Traffic }
import ./truck { stopping_distance, truck_length }
import ./units { meter }

// A driver who is farther behind the truck than this has no beam, and isn't worth stopping for.
const close_behind = 30 * meter

pub const shortest_stop = 2 * stopping_distance

const standing_needs: List<Int> = Kind.all.map(standing_need)

pub fn is_close(traffic: Traffic, driver: Car) -> Bool {
  driver.nose >= traffic.truck.tail() - close_behind
}

pub fn wanted_gap(driver: Car) -> Int { standing_needs[Int(driver.kind)] + driver.margin() }

// Whether the driver would see enough road if the truck parked with its nose here.
pub fn is_good_spot(lane: Lane, driver: Car, truck_nose: Int) -> Bool {
  lane.sight(truck_nose - truck_length - standing_gap) >= wanted_gap(driver)
}

pub fn calm_gap(kind: Kind) -> Int { wanted_gap(Car { number: 0, kind, nose: 0 }) }

// Whether the truck could park between these two meters where a calm driver would see enough.
pub fn has_calm_view(lane: Lane, kind: Kind, from: Int, to: Int) -> Bool {
  spec calm = Car { number: 0, kind, nose: 0 }
  claim if result {
    any nose: Int {
      from * meter <= nose < to * meter and is_good_spot(lane, calm, nose)
    }
  }

  for spot in from..to {
    if is_good_spot(lane, Car { number: 0, kind, nose: 0 }, spot * meter) { return true }
  }

  false
}

// Whether stopping now would help the first driver. The foreman chooses his stops by this, and a
// lane is only kept if he can win it. It also drives the truck behind the menu.
pub fn should_yield(traffic: Traffic) -> Bool {
  driver = traffic.queue.first() else return false
  if not is_close(traffic, driver) { return false }
  room = if traffic.truck.tuck > 0 { 0 } else { shortest_stop }
  [0, room].all(ahead => is_good_spot(traffic.lane, driver, traffic.truck.nose + ahead))
}
