// What the page tells the player about the driver at the front of the queue.
import ./car { Car, Kind, standing_gap }
import ./lane { Lane }
import ./oncoming { visible_gap }
import ./pass { standing_need }
import ./traffic { Traffic }
import ./truck { stopping_distance, truck_length }
import ./units { meter }

// A driver who is farther behind the truck than this is still catching up.
const close_behind = 30 * meter

const shortest_stop = 2 * stopping_distance

const standing_needs: List<Int> = Kind.all.map(standing_need)

pub data Outlook {
  driver: Car,
  sees: Int,
  // This is the gap that the driver would take if the truck were parked.
  wants: Int,
  // Whether the view would be long enough, but for an oncoming car.
  is_blocked: Bool,
}

pub fn Outlook.is_clear(self) -> Bool { @sees >= @wants }

pub fn outlook(traffic: Traffic) -> Outlook? {
  driver = try traffic.queue.first()
  if driver.nose < traffic.truck.tail() - close_behind { return none }
  sees = max(0, visible_gap(traffic.lane, traffic.oncoming, driver, traffic.now))
  wants = wanted_gap(driver)
  Outlook { driver, sees, wants, is_blocked: sees < wants <= traffic.lane.sight(driver.nose) }
}

fn wanted_gap(driver: Car) -> Int { standing_needs[Int(driver.kind)] + driver.margin() }

// Whether the driver would see enough road if the truck parked with its nose here.
fn is_good_spot(lane: Lane, driver: Car, truck_nose: Int) -> Bool {
  lane.sight(truck_nose - truck_length - standing_gap) >= wanted_gap(driver)
}

// The first and last meter of each run of good spots near the truck. A glimpse through a double
// bend can make a run that's too short to stop in, and those are left out.
pub fn good_stretches(lane: Lane, driver: Car, truck_nose: Int) -> List<(Int, Int)> {
  var runs = List<(Int, Int)>()
  for spot in truck_nose / meter - 70..truck_nose / meter + 130 {
    if not is_good_spot(lane, driver, spot * meter) { continue }
    if runs.last()?.1 == spot - 1 { runs[runs.size - 1].1 = spot } else { runs.push((spot, spot)) }
  }

  runs.filter(((first, last)) => (last - first) * meter >= shortest_stop)
}

// A simple player, who stops wherever that would help. It drives the truck behind the menu.
pub fn should_yield(traffic: Traffic) -> Bool {
  view = outlook(traffic) else return false
  room = if traffic.truck.tuck > 0 { 0 } else { shortest_stop }
  [0, room].all(ahead => is_good_spot(traffic.lane, view.driver, traffic.truck.nose + ahead))
}
