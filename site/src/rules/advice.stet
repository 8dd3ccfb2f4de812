// What the page tells the player about the driver at the front of the queue. Nothing here changes
// how a round goes, or which lane a number gives.
import ./car { Car, standing_gap }
import ./lane { Lane }
import ./oncoming { visible_gap }
import ./spots { is_close, is_good_spot, shortest_stop, wanted_gap }
import ./traffic { Traffic }
import ./truck { full_tuck, truck_length }
import ./units { meter }

// A driver's view shrinks through each meter of the lane, and opens again at the next. It's
// shortest when the truck that they stand behind is this far past a whole meter.
const blindest_offset = (truck_length + standing_gap - 1) % meter

// Whether a driver would go if the truck were parked, or else what's stopping them.
pub type Prospect = clear | short_view | car_coming | gap_closing | waiting_turn | catching_up

pub type Outlook {
  pub readonly driver: Car,
  pub readonly sees: Int,
  // This is the gap that the driver would take if the truck were parked.
  pub readonly wants: Int,
  pub readonly prospect: Prospect,
}
  claim if @prospect == :clear { @sees >= @wants }
  claim if @prospect is :short_view | :car_coming { @sees < @wants }

pub fn Outlook.is_clear(self) -> Bool { @prospect == :clear }

pub fn outlook(traffic: Traffic) -> Outlook? {
  claim result?.driver == traffic.queue.first()

  // Green never sends the truck to stop where the driver won't be able to see.
  claim if result is some(view) and view.is_clear() and not traffic.truck.is_parked() {
    is_good_spot(traffic.lane, view.driver, traffic.truck.resting_nose())
  }

  driver = try traffic.queue.first()
  sees = max(0, visible_gap(traffic.lane, traffic.oncoming, driver, traffic.now))

  // Once the truck is parked there's nothing to forecast, since the driver can be asked.
  if traffic.truck.is_parked() and traffic.decide(driver, :pulled_over) is some(pass) {
    return Outlook { driver, sees, wants: pass.needed_gap() + driver.margin(), prospect: :clear }
  }

  wants = wanted_gap(driver)
  Outlook { driver, sees, wants, prospect: forecast(traffic, driver, sees, wants) }
}

// With the truck parked and the button held, the first driver pulls out just when the advice is
// green. Nothing calls this, since it's only here to be proved.
pub fn green_means_go(take traffic: Traffic) -> Bool {
  claim result

  view = outlook(traffic) else return traffic.queue.is_empty()
  if not traffic.truck.is_parked() { return true }
  traffic.start_pass(true)
  view.is_clear() == (traffic.queue.first() != view.driver)
}

// This is for a driver who has turned down a parked truck, or hasn't been offered one.
fn forecast(traffic: Traffic, driver: Car, sees: Int, wants: Int) -> Prospect {
  if is_close(traffic, driver) {
    if sees < wants {
      return if traffic.lane.sight(driver.nose) < wants { :short_view } else { :car_coming }
    }

    is_overtaken = traffic.passing.any(pass => pass.car_at(traffic.now).tail() < driver.nose)
    if not traffic.truck.is_parked() and not is_overtaken {
      return if gap_once_parked(traffic, driver) >= wants { :clear } else { :gap_closing }
    }
  }

  if traffic.passing.is_empty() { :catching_up } else { :waiting_turn }
}

// What the driver will see from right behind the truck, by the time that it could be parked.
fn gap_once_parked(traffic: Traffic, driver: Car) -> Int {
  truck = traffic.truck
  standing = Car { ..driver, nose: truck.resting_nose() - truck_length - standing_gap }
  visible_gap(traffic.lane, traffic.oncoming, standing, traffic.now + full_tuck - truck.tuck)
}

spec fn is_all_good(lane: Lane, driver: Car, first: Int, last: Int) -> Bool {
  every nose: Int {
    if first * meter <= nose <= last * meter { is_good_spot(lane, driver, nose) }
  }
}

// The first and last meter of each run of good spots near the truck. A glimpse through a double
// bend can make a run that's too short to stop in, and those are left out.
pub fn good_stretches(lane: Lane, driver: Car, truck_nose: Int) -> List<(Int, Int)> {
  claim every run in result { is_all_good(lane, driver, run.0, run.1) }

  var runs = List<(Int, Int)>()
  for spot in truck_nose / meter - 70..truck_nose / meter + 130 {
    invariant every run in runs { is_all_good(lane, driver, run.0, run.1) }

    if not is_good_spot(lane, driver, spot * meter) { continue }
    if runs.last()?.1 == spot - 1
        and is_good_spot(lane, driver, (spot - 1) * meter + blindest_offset) {
      runs[runs.size - 1].1 = spot
    } else {
      runs.push((spot, spot))
    }
  }

  runs.filter(((first, last)) => (last - first) * meter >= shortest_stop)
}
