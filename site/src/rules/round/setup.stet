// Builds a round, with the truck at the start line.
part of round

pub fn Round.new(day: Day) -> Round {
  route = day.route()

  // The prover is slow to add up each day's stretches unless it knows the answer.
  prove depot_of(route) == [566, 635, 605, 591, 689][Int(day)]
  begin(:weekday(day), route)
}

// This is none if the route can't be played.
pub fn Round.on_lane(number: LaneNumber, take route: Route) -> Round? {
  proved require route.limits == brief_for(number).limits

  if not route.is_in_order() { return none }
  begin(:weekend(number), route)
}

// The same round, back at the start line.
pub fn Round.afresh(self) -> Round {
  claim result.shift == @shift and result.route == @route and result.traffic.now == 0

  begin(@shift, @route)
}

fn begin(shift: Shift, take route: Route) -> Round {
  proved require is_playable(route, depot_of(route)) and route.limits == shift.limits()
  proved require if shift is :weekday(day) { route == day.route() }

  lane = Lane(route.stretches + [:straight(run_out)], route.visibility)
  oncoming = route.oncoming.map(meters => Oncoming { start: meters * meter })
  Round { shift, route, traffic: Traffic(lane, oncoming, start_line) }
}
