// The road, the traffic and the limits of one round, whether it's a weekday's or a weekend lane's.
// Distances are meters along the lane.
import ./car { Kind }
import ./homeward { arm_setback }
import ./lane { Stretch }
import ./units { meter }

// The truck's nose is here when a round starts. Unlike a route's figures, this is in millimeters.
pub const start_line = 70 * meter

// These vehicles turn into the lane when the truck has got this far.
pub data Arrival { at: Int, kinds: List<Kind> }

pub const clear_visibility = 120

pub data Route {
  stretches: List<Stretch>,
  visibility: Size = clear_visibility,
  bins: List<Int>,
  arrivals: List<Arrival>,
  // This is where each oncoming car is when the round starts.
  oncoming: List<Int>,
  limits: Limits,
}

pub data Limits {
  // The depot closes after this long.
  seconds: Int,
  // These are the most honks that still earn three stars, and two.
  three_star_honks: Int,
  two_star_honks: Int,
}

// The depot is this far along.
pub fn Route.meters(self) -> Int { @stretches.sum(stretch => stretch.meters()) }

pub fn Route.is_foggy(self) -> Bool { @visibility < clear_visibility }

pub type Stars = Int where 0 <= it <= 3

// The stars for a round that was finished in time.
pub fn Limits.stars_for(self, honks: Int) -> Stars {
  if honks <= @three_star_honks { return 3 }
  if honks <= @two_star_honks { 2 } else { 1 }
}

pub spec fn depot_of(route: Route) -> Int { route.stretches.sum(stretch => stretch.meters()) }

// A tick deals with one bin and one arrival at most, so each has to be farther on than the last,
// and lie between the start and the depot.
pub spec fn is_playable(route: Route, depot: Int) -> Bool {
  (every index, bin in route.bins {
    start_line < bin * meter + arm_setback <= depot * meter
      and every earlier in 0..index { route.bins[earlier] < bin }
  })
    and every index, arrival in route.arrivals {
      start_line <= arrival.at * meter < depot * meter
        and every earlier in 0..index { route.arrivals[earlier].at < arrival.at }
    }
}

// This is false if the bins or the arrivals are out of order, or off the road that's driven.
pub fn Route.is_in_order(self) -> Bool {
  claim if result { is_playable(self, depot_of(self)) }

  depot = @meters()
  are_in_order(@bins, depot - arm_setback / meter)
    and are_in_order(@arrivals.map(arrival => arrival.at), depot)
}

fn are_in_order(spots: [Int], end: Int) -> Bool {
  claim if result {
    every index, spot in spots {
      start_line <= spot * meter
        and spot < end
        and every earlier in 0..index { spots[earlier] < spot }
    }
  }

  for index, spot in spots {
    if spot * meter < start_line or spot >= end or spots[..index].any(earlier => earlier >= spot) {
      return false
    }
  }

  true
}
