// One shift's round: the traffic, the bins, the clock and the score.
import ./car { Car, honks_now }
import ./homeward { Run, arm_setback, is_at_next_bin, own_drive }
import ./lane { Lane }
import ./logbook { Score }
import ./oncoming { Oncoming }
import ./order {
  gets_past_only_by_finishing, keeps_order_on_road, leaves_queue_only_to_pass, only_joins,
  order_follows, pulls_out_first_driver, starts_only_fair_passes,
}
import ./route { Route, Stars, depot_of, is_playable, start_line }
import ./shift { Shift }
import ./traffic { Traffic }
import ./truck { Drive, Truck, cruising_speed }
import ./units { meter, second }
import ./week { Day }
import ./weekend { LaneNumber, brief_for }

// The lane goes on for this many meters beyond the depot.
const run_out = 130

pub type Happening = honked(Car) | passed(Car) | collected(bin: Int) | waved
pub data Event { tick: Int, what: Happening }

fn is_honk(event: Event) -> Bool { event.what is :honked(_) }

pub type Outcome = on_time | too_late

pub type Round {
  pub readonly shift: Shift,
  pub readonly route: Route,
  pub readonly traffic: Traffic,
  pub readonly bins_collected: Int = 0,
  pub readonly events: List<Event> = [],
  arrivals_made: Int = 0,
}
  claim if @shift is :weekday(day) { @route == day.route() }
  claim @route.limits == @shift.limits()
  claim is_playable(@route, @traffic.lane.meters() - run_out)
  claim @traffic.lane.meters() == depot_of(@route) + run_out
  claim @traffic.lane.visibility == @route.visibility
  claim 0 <= @traffic.now <= @route.limits.seconds * second

  // The bins that have been emptied are just those that the truck's arm has reached.
  claim 0 <= @bins_collected <= @route.bins.size
  claim every index, bin in @route.bins {
    (index < @bins_collected) == (bin * meter <= @traffic.truck.nose - arm_setback)
  }

  // Cars join on the tick after the truck gets to their turning.
  claim 0 <= @arrivals_made <= @route.arrivals.size
  claim every index, arrival in @route.arrivals {
    if index < @arrivals_made {
      arrival.at * meter <= @traffic.truck.nose
    } else {
      @traffic.truck.nose < arrival.at * meter + cruising_speed
    }
  }
  claim @traffic.joined == @route.arrivals[..@arrivals_made].sum(arrival => arrival.kinds.size)

pub proof fn a_finished_round_is_complete(round: Round) {
  claim if round.outcome() == :on_time {
    round.bins_collected == round.route.bins.size
      and round.traffic.joined == round.route.arrivals.sum(arrival => arrival.kinds.size)
      and round.traffic.now <= round.route.limits.seconds * second
  }
}

pub proof fn nobody_passes_into_the_fog(round: Round) {
  claim every pass in round.traffic.passing { pass.needed_gap() <= round.route.visibility * meter }
}

pub fn Round.new(day: Day) -> Round {
  route = day.route()

  // The prover is slow to add up each day's stretches unless it knows the answer.
  prove depot_of(route) == [566, 635, 605, 591, 689][Int(day)]
  begin(:weekday(day), route)
}

// This is none if the route can't be played.
pub fn Round.on_lane(number: LaneNumber, take route: Route) -> Round? {
  proved require route.limits == brief_for(number).limits

  if not route.is_in_order() { return none }
  begin(:weekend(number), route)
}

// The same round, back at the start line.
pub fn Round.afresh(self) -> Round {
  claim result.shift == @shift and result.route == @route and result.traffic.now == 0

  begin(@shift, @route)
}

fn begin(shift: Shift, take route: Route) -> Round {
  proved require is_playable(route, depot_of(route)) and route.limits == shift.limits()
  proved require if shift is :weekday(day) { route == day.route() }

  lane = Lane(route.stretches + [:straight(run_out)], route.visibility)
  oncoming = route.oncoming.map(meters => Oncoming { start: meters * meter })
  Round { shift, route, traffic: Traffic(lane, oncoming, start_line) }
}

pub fn Round.finish_line(self) -> Int { (@traffic.lane.meters() - run_out) * meter }

pub fn Round.ticks_left(self) -> Int { @route.limits.seconds * second - @traffic.now }

pub fn Round.seconds_left(self) -> Int { @ticks_left().ceil_div(second) }

pub fn Round.honks(self) -> Int { @events.count(is_honk) }

pub fn Round.honks_by(self, number: Int) -> Int {
  @events.count(event => event.what is :honked(car) and car.number == number)
}

// This is none while the round is still going.
pub fn Round.outcome(self) -> Outcome? {
  if @traffic.truck.nose >= @finish_line() { return :on_time }
  if @ticks_left() <= 0 { :too_late } else { none }
}

pub fn Round.stars(self) -> Stars {
  // No amount of courtesy makes up for an unfinished round, and no honking spoils a finished one.
  claim (result > 0) == (@outcome() == :on_time)

  if @outcome() == :on_time { @route.limits.stars_for(@honks()) } else { 0 }
}

// What goes in the logbook.
pub fn Round.score(self) -> Score? {
  claim (result is not none) == (@outcome() == :on_time)
  claim if result is some(score) { score.honks == @honks() and score.is_possible_on(@shift) }

  if @outcome() != :on_time { return none }
  Score { honks: @honks(), seconds_left: @seconds_left() }
}

// The seconds to spare that the report will give if the button is never held again, or none if
// the depot will have closed.
pub fn Round.spare(self) -> Int? {
  claim if @outcome() is not none { result == @score()?.seconds_left }

  ticks = try @run().ticks_to_spare(@route.bins, @finish_line())
  ticks.ceil_div(second)
}

fn Round.run(self) -> Run {
  Run {
    truck: @traffic.truck,
    emptied: @bins_collected,
    waiting: @traffic.ticks_held(),
    ticks_left: @ticks_left(),
  }
}

// Spare doesn't change while the button is up, so it's the figure that the round will end with.
// Nothing calls this, since it's only here to be proved.
pub fn spare_holds_steady(take round: Round) -> Bool {
  claim result

  before = round.spare()
  round.step(false)
  round.spare() == before
}

// Plays one tick. `is_holding` says whether the player is holding the button.
pub fn Round.step(edit self, is_holding: Bool) {
  spec is_going = old @outcome() is none
  claim if not is_going { identical(self, old self) }
  claim if is_going { @traffic.now == old @traffic.now + 1 }
  claim identical(@traffic.lane, old @traffic.lane) and @traffic.oncoming == old @traffic.oncoming

  // The truck obeys the button, except that it stays parked for someone who is passing it.
  spec truck = old @traffic.truck
  claim if is_going and is_holding { @traffic.truck == truck.after(:tuck_in) }
  claim if is_going and not is_holding {
    @traffic.truck == truck.after(:cruise)
      or @traffic.truck == truck.after(:collect)
      or (old @traffic.is_truck_held() and truck.is_parked() and @traffic.truck.is_parked())
  }

  // With the button up, it does just what Spare counts on.
  claim if is_going and not is_holding { @run() == (old @run()).next(@route.bins) }
  claim identical(@route, old @route)

  // Cars change order only by completing a pass.
  claim if is_going { leaves_queue_only_to_pass(old @traffic, @traffic) }
  claim starts_only_fair_passes(old @traffic, @traffic, is_holding)
  claim gets_past_only_by_finishing(old @traffic, @traffic)
  claim keeps_order_on_road(old @traffic, @traffic)
  claim every place, car in old @traffic.past {
    @traffic.past.get(place) is some(moved) and moved.kind == car.kind and moved.nose >= car.nose
  }

  // Each honk is counted once, and none is ever held against a truck that has pulled over.
  claim if is_going { @honks() == old @honks() + @traffic.queue.count(honks_now) }
  claim if @traffic.truck.is_parked() { @honks() == old @honks() }

  if @outcome() is not none { return }
  past_before = @traffic.past.size
  @admit_arrivals()
  @traffic.start_pass(is_holding)
  @traffic.advance(@drive(is_holding))
  note_drivers(edit @events, @traffic, past_before)
  if is_at_next_bin(@route.bins, @bins_collected, @traffic.truck) {
    @events.push(Event { tick: @traffic.now, what: :collected(@bins_collected) })
    @bins_collected += 1
  }

  proof order_follows(old @traffic, @traffic)
}

// Whether a wave would have the first driver pull out.
pub fn Round.can_wave(self, is_holding: Bool) -> Bool {
  @outcome() is none and @traffic.pass_if_waved(is_holding) is not none
}

// Waves the first driver on. This happens between two ticks, so there's nothing to keep for later.
pub fn Round.wave(edit self, is_holding: Bool) {
  spec before = old @traffic
  spec counts = old @outcome() is none
    and is_holding
    and before.truck.is_parked()
    and before.queue.size > 0
    and before.decide(before.queue[0], :waved_on) is not none
  claim if not counts { identical(self, old self) }
  claim if counts {
    @events == old @events + [Event { tick: before.now, what: :waved }]
  }

  claim identical(self, Round { ..old self, traffic: @traffic, events: @events })
  claim @honks() == old @honks()

  // The button is lit, and an arm shows, just when the first driver does pull out.
  claim old @can_wave(is_holding) == pulls_out_first_driver(before, @traffic)
  claim (@events != old @events) == pulls_out_first_driver(before, @traffic)

  if @outcome() is none and @traffic.wave_on(is_holding) {
    @events.push(Event { tick: @traffic.now, what: :waved })
  }
}

// The round as it ends, if `is_holding` works the button.
pub fn Round.played(take self, is_holding: fn(Round) -> Bool) -> Round {
  while @outcome() is none { @step(is_holding(self)) }
  self
}

fn Round.admit_arrivals(edit self) {
  claim only_joins(old @traffic, @traffic)
  claim every index in @arrivals_made..@route.arrivals.size {
    @traffic.truck.nose < @route.arrivals[index].at * meter
  }

  arrival = @route.arrivals.get(@arrivals_made) else return
  if @traffic.truck.nose < arrival.at * meter { return }
  for kind in arrival.kinds { @traffic.join(kind) }
  @arrivals_made += 1
}

fn Round.drive(self, is_holding: Bool) -> Drive {
  if is_holding { :tuck_in } else { own_drive(@route.bins, @bins_collected, @traffic.truck) }
}

fn note_drivers(edit events: List<Event>, traffic: Traffic, past_before: Int) {
  claim events.count(is_honk) == (old events).count(is_honk) + traffic.queue.count(honks_now)

  tick = traffic.now
  for car in traffic.queue {
    if car.is_honking() { events.push(Event { tick, what: :honked(car) }) }
  }

  for car in traffic.past[past_before..] { events.push(Event { tick, what: :passed(car) }) }
}
