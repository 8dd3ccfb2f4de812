// The road, the traffic and the limits of one round, whether it's a weekday's or a weekend lane's.
// Distances are meters along the lane.
import ./car { Kind }
import ./lane { Stretch }

// These vehicles turn into the lane when the truck has got this far.
pub data Arrival { at: Int, kinds: List<Kind> }

pub const clear_visibility = 120

pub data Route {
  stretches: List<Stretch>,
  visibility: Size = clear_visibility,
  bins: List<Int>,
  arrivals: List<Arrival>,
  // This is where each oncoming car is when the round starts.
  oncoming: List<Int>,
  limits: Limits,
}

pub data Limits {
  // The depot closes after this long.
  seconds: Int,
  // These are the most honks that still earn three stars, and two.
  three_star_honks: Int,
  two_star_honks: Int,
}

// The depot is this far along.
pub fn Route.meters(self) -> Int { @stretches.sum(stretch => stretch.meters()) }

pub fn Route.is_foggy(self) -> Bool { @visibility < clear_visibility }

pub type Stars = Int where 0 <= it <= 3

// The stars for a round that was finished in time.
pub fn Limits.stars_for(self, honks: Int) -> Stars {
  if honks <= @three_star_honks { return 3 }
  if honks <= @two_star_honks { 2 } else { 1 }
}
