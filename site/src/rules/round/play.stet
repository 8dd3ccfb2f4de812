// Plays a round. `step` and `wave` are the only ways in which one changes.
part of round

// Plays one tick. `is_holding` says whether the player is holding the button.
pub fn Round.step(edit self, is_holding: Bool) {
  spec is_going = old @outcome() is none
  claim if not is_going { identical(self, old self) }
  claim if is_going { @traffic.now == old @traffic.now + 1 }
  claim identical(@traffic.lane, old @traffic.lane) and @traffic.oncoming == old @traffic.oncoming

  // The truck obeys the button, except that it stays parked for someone who is passing it.
  spec truck = old @traffic.truck
  claim if is_going and is_holding { @traffic.truck == truck.after(:tuck_in) }
  claim if is_going and not is_holding {
    @traffic.truck == truck.after(:cruise)
      or @traffic.truck == truck.after(:collect)
      or (old @traffic.is_truck_held() and truck.is_parked() and @traffic.truck.is_parked())
  }

  // With the button up, it does just what Spare counts on.
  claim if is_going and not is_holding { @way_home() == (old @way_home()).next(@route.bins) }
  claim identical(@route, old @route)

  // Cars change order only by completing a pass.
  claim if is_going { leaves_queue_only_to_pass(old @traffic, @traffic) }
  claim starts_only_fair_passes(old @traffic, @traffic, is_holding)
  claim gets_past_only_by_finishing(old @traffic, @traffic)
  claim keeps_order_on_road(old @traffic, @traffic)
  claim every place, car in old @traffic.past {
    @traffic.past.get(place) is some(moved) and moved.kind == car.kind and moved.nose >= car.nose
  }

  // Each honk is counted once, and none is ever held against a truck that has pulled over.
  claim if is_going { @honks() == old @honks() + @traffic.queue.count(honks_now) }
  claim if @traffic.truck.is_parked() { @honks() == old @honks() }

  if @outcome() is not none { return }
  past_before = @traffic.past.size
  @admit_arrivals()
  @traffic.start_pass(is_holding)
  @traffic.advance(@drive(is_holding))
  note_drivers(edit @events, @traffic, past_before)
  if is_at_next_bin(@route.bins, @bins_collected, @traffic.truck) {
    @events.push(Event { tick: @traffic.now, what: :collected(@bins_collected) })
    @bins_collected += 1
  }

  proof order_follows(old @traffic, @traffic)
}

// Whether a wave would have the first driver pull out.
pub fn Round.can_wave(self, is_holding: Bool) -> Bool {
  @outcome() is none and @traffic.pass_if_waved(is_holding) is not none
}

// Waves the first driver on. This happens between two ticks, so there's nothing to keep for later.
pub fn Round.wave(edit self, is_holding: Bool) {
  spec before = old @traffic
  spec counts = old @outcome() is none
    and is_holding
    and before.truck.is_parked()
    and before.queue.size > 0
    and before.decide(before.queue[0], :waved_on) is not none
  claim if not counts { identical(self, old self) }
  claim if counts {
    @events == old @events + [Event { tick: before.now, what: :waved }]
  }

  claim identical(self, Round { ..old self, traffic: @traffic, events: @events })
  claim @honks() == old @honks()

  // The button is lit, and an arm shows, just when the first driver does pull out.
  claim old @can_wave(is_holding) == pulls_out_first_driver(before, @traffic)
  claim (@events != old @events) == pulls_out_first_driver(before, @traffic)

  if @outcome() is none and @traffic.wave_on(is_holding) {
    @events.push(Event { tick: @traffic.now, what: :waved })
  }
}

// The round as it ends, if `is_holding` works the button.
pub fn Round.played(take self, is_holding: fn(Round) -> Bool) -> Round {
  while @outcome() is none { @step(is_holding(self)) }
  self
}

fn Round.admit_arrivals(edit self) {
  claim only_joins(old @traffic, @traffic)
  claim every index in @arrivals_made..@route.arrivals.size {
    @traffic.truck.nose < @route.arrivals[index].at * meter
  }

  arrival = @route.arrivals.get(@arrivals_made) else return
  if @traffic.truck.nose < arrival.at * meter { return }
  for kind in arrival.kinds { @traffic.join(kind) }
  @arrivals_made += 1
}

fn Round.drive(self, is_holding: Bool) -> Drive {
  if is_holding { :tuck_in } else { own_drive(@route.bins, @bins_collected, @traffic.truck) }
}

fn note_drivers(edit events: List<Event>, traffic: Traffic, past_before: Int) {
  claim events.count(is_honk) == (old events).count(is_honk) + traffic.queue.count(honks_now)

  tick = traffic.now
  for car in traffic.queue {
    if car.is_honking() { events.push(Event { tick, what: :honked(car) }) }
  }

  for car in traffic.past[past_before..] { events.push(Event { tick, what: :passed(car) }) }
}
