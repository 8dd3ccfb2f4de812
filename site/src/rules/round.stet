// One day's round: the traffic, the bins, the clock and the score.
import ./car { Car }
import ./lane { Lane }
import ./oncoming { Oncoming }
import ./order {
  gets_past_only_by_finishing, keeps_order_on_road, leaves_queue_only_to_pass, only_joins,
  order_follows, starts_only_fair_passes,
}
import ./traffic { Traffic }
import ./truck { Drive }
import ./units { meter, second }
import ./week { Day, Route, Stars }

pub const start_line = 70 * meter

// The lane goes on for this many meters beyond the depot.
const run_out = 130

// The truck's arm is this far behind its nose, and the truck slows this far before a bin.
pub const arm_setback = 3 * meter
const slowing_distance = 4 * meter

pub type Happening = honked(Car) | passed(Car) | collected(bin: Int)
pub data Event { tick: Int, what: Happening }

pub type Outcome = on_time | too_late

pub type Round {
  pub readonly day: Day,
  pub readonly route: Route,
  pub readonly traffic: Traffic,
  pub readonly bins_collected: Int = 0,
  pub readonly events: List<Event> = [],
  arrivals_made: Int = 0,
}

pub fn Round.new(day: Day) -> Round {
  route = day.route()
  lane = Lane(route.stretches + [:straight(run_out)], route.visibility)
  oncoming = route.oncoming.map(meters => Oncoming { start: meters * meter })
  Round { day, route, traffic: Traffic(lane, oncoming, start_line) }
}

pub fn Round.finish_line(self) -> Int { (@traffic.lane.meters() - run_out) * meter }

pub fn Round.ticks_left(self) -> Int { @route.seconds * second - @traffic.now }

pub fn Round.seconds_left(self) -> Int { @ticks_left().ceil_div(second) }

pub fn Round.honks(self) -> Int { @events.count(event => event.what is :honked(_)) }

pub fn Round.honks_by(self, number: Int) -> Int {
  @events.count(event => event.what is :honked(car) and car.number == number)
}

// This is none while the round is still going.
pub fn Round.outcome(self) -> Outcome? {
  if @traffic.truck.nose >= @finish_line() { return :on_time }
  if @ticks_left() <= 0 { :too_late } else { none }
}

pub fn Round.stars(self) -> Stars {
  // No amount of courtesy makes up for an unfinished round, and no honking spoils a finished one.
  claim (result > 0) == (@outcome() == :on_time)

  if @outcome() == :on_time { @route.stars_for(@honks()) } else { 0 }
}

// Plays one tick. `is_holding` says whether the player is holding the button.
pub fn Round.step(edit self, is_holding: Bool) {
  spec is_going = old @outcome() is none
  claim if not is_going { identical(self, old self) }
  claim if is_going { @traffic.now == old @traffic.now + 1 }
  claim identical(@traffic.lane, old @traffic.lane) and @traffic.oncoming == old @traffic.oncoming

  // Cars change order only by completing a pass.
  claim if is_going { leaves_queue_only_to_pass(old @traffic, @traffic) }
  claim starts_only_fair_passes(old @traffic, @traffic, is_holding)
  claim gets_past_only_by_finishing(old @traffic, @traffic)
  claim keeps_order_on_road(old @traffic, @traffic)

  if @outcome() is not none { return }
  past_before = @traffic.past.size
  @admit_arrivals()
  @traffic.start_pass(is_holding)
  @traffic.advance(@drive(is_holding))
  @note_drivers(past_before)
  @collect_bin()
  proof order_follows(old @traffic, @traffic)
}

fn Round.admit_arrivals(edit self) {
  claim only_joins(old @traffic, @traffic)

  arrival = @route.arrivals.get(@arrivals_made) else return
  if @traffic.truck.nose < arrival.at * meter { return }
  for kind in arrival.kinds {
    invariant only_joins(old @traffic, @traffic)

    @traffic.join(kind)
  }

  @arrivals_made += 1
}

fn Round.drive(self, is_holding: Bool) -> Drive {
  if is_holding { return :tuck_in }
  if @distance_to_bin() is some(distance) and distance <= slowing_distance {
    :collect
  } else {
    :cruise
  }
}

fn Round.distance_to_bin(self) -> Int? {
  bin = try @route.bins.get(@bins_collected)
  bin * meter - (@traffic.truck.nose - arm_setback)
}

fn Round.collect_bin(edit self) {
  if @distance_to_bin() is some(distance) and distance <= 0 {
    @events.push(Event { tick: @traffic.now, what: :collected(@bins_collected) })
    @bins_collected += 1
  }
}

fn Round.note_drivers(edit self, past_before: Int) {
  tick = @traffic.now
  for car in @traffic.queue {
    if car.is_honking() { @events.push(Event { tick, what: :honked(car) }) }
  }

  for car in @traffic.past[past_before..] { @events.push(Event { tick, what: :passed(car) }) }
}
