// A weekend lane is the first draft for its number that gives the player a fair chance.
import random
import ./draft { draft_route }
import ./foreman { plan_for }
import ./round { Round }
import ./shift { Shift }
import ./spots { has_calm_view }
import ./weekend { LaneNumber, brief_for }

pub fn round_for(shift: Shift) -> Round {
  claim result.shift == shift

  match shift {
    :weekday(day) => Round(day)
    :weekend(number) => open_lane(number)
  }
}

// Most first drafts pass. A test opens all 999 lanes, which shows that the loop ends.
pub fn open_lane(number: LaneNumber) -> Round {
  claim result.shift == :weekend(number) and result.traffic.now == 0
  claim everyone_has_a_view(result) and plan_for(result) is not none

  brief = brief_for(number)
  var rng = random.stream(number, 1)
  loop {
    round = Round.on_lane(number, draft_route(brief, edit rng)) else continue
    if everyone_has_a_view(round) and plan_for(round) is not none and needs_stops(round) {
      return round
    }
  }
}

fn everyone_has_a_view(round: Round) -> Bool {
  depot = round.route.meters()
  round.route.arrivals.all(arrival => {
    arrival.kinds.all(kind => has_calm_view(round.traffic.lane, kind, arrival.at, depot))
  })
}

// On long straights, drivers may help themselves past so quietly that never stopping would earn a
// second star.
fn needs_stops(take round: Round) -> Bool {
  while round.honks() <= round.route.limits.two_star_honks {
    if round.outcome() is not none { return false }
    round.step(false)
  }

  true
}
