// What the page tells the player about the driver at the front of the queue.
import ./car { Car, Kind, standing_gap }
import ./lane { Lane }
import ./oncoming { visible_gap }
import ./pass { standing_need }
import ./traffic { Traffic }
import ./truck { truck_length }
import ./units { meter }

// A driver who is farther behind the truck than this is still catching up.
const close_behind = 30 * meter

const standing_needs: List<Int> = Kind.all.map(standing_need)

pub data Outlook {
  driver: Car,
  sees: Int,
  // This is the gap that the driver would take if the truck were parked.
  wants: Int,
  // Whether the view would be long enough, but for an oncoming car.
  is_blocked: Bool,
}

pub fn Outlook.is_clear(self) -> Bool { @sees >= @wants }

pub fn outlook(traffic: Traffic) -> Outlook? {
  driver = try traffic.queue.first()
  if driver.nose < traffic.truck.tail() - close_behind { return none }
  sees = max(0, visible_gap(traffic.lane, traffic.oncoming, driver, traffic.now))
  wants = wanted_gap(driver)
  Outlook { driver, sees, wants, is_blocked: sees < wants <= traffic.lane.sight(driver.nose) }
}

fn wanted_gap(driver: Car) -> Int { standing_needs[Int(driver.kind)] + driver.margin() }

// Whether the driver would see enough road if the truck parked with its nose here.
pub fn is_good_spot(lane: Lane, driver: Car, truck_nose: Int) -> Bool {
  lane.sight(truck_nose - truck_length - standing_gap) >= wanted_gap(driver)
}

// A simple player, who stops wherever that would help. It drives the truck behind the menu.
pub fn should_yield(traffic: Traffic) -> Bool {
  view = outlook(traffic) else return false
  is_good_spot(traffic.lane, view.driver, traffic.truck.nose)
}
