// Sketches a road and its traffic to fit a weekend lane's brief. Nothing here is trusted to be
// fair, since each draft is inspected before anyone drives it. Distances are meters along the lane.
import random { Rng }
import ./car { Kind }
import ./lane { Stretch }
import ./route { Arrival, Route, clear_visibility, start_line }
import ./spots { calm_gap }
import ./units { meter }
import ./weekend { Brief }

const start = start_line / meter

const basic_straight = 30

const everyday_kinds: List<Kind> = [:commuter, :commuter, :commuter, :van, :van, :roadster]

pub fn draft_route(brief: Brief, edit rng: Rng) -> Route {
  claim result.limits == brief.limits

  stretches = lay_road(brief.meters, edit rng)
  arrivals = invite(brief, stretches, edit rng)
  Route {
    stretches,
    visibility: if brief.troubles.has(:fog) { thickest_fog(arrivals) } else { clear_visibility },
    bins: put_out_bins(brief, edit rng),
    arrivals,
    oncoming: send_oncoming(brief, edit rng),
    limits: brief.limits,
  }
}

// Runs of bends take turns with straights, which share out the length that's left.
fn lay_road(meters: Int, edit rng: Rng) -> List<Stretch> {
  var stretches: List<Stretch> = [:straight(start)], places = List<Int>()
  var heading = 0
  for _ in 0..meters / rng.between(115, 150) {
    next_heading = rng.between(-10, 10)
    stretches.append(wind(heading, next_heading, rng.between(1, 2), edit rng))
    heading = next_heading
    places.push(stretches.size)
    stretches.push(:straight(basic_straight))
  }

  stretches.append(wind(heading, 0, 1, edit rng))

  var left = start + meters - stretches.sum(stretch => stretch.meters())
  shares = places.map(_ => rng.between(1, 6))
  for index, place in places {
    extra = left * shares[index] / shares[index..].sum()
    stretches[place] = :straight(basic_straight + extra)
    left -= extra
  }

  stretches
}

// No bend turns the lane more than 62 degrees from east, so it can't come back on itself.
fn wind(from: Int, to: Int, swings: Int, edit rng: Rng) -> List<Stretch> {
  var bends = List<Stretch>(), heading = from, side = 2 * rng.below(2) - 1
  for swing in 0..=swings {
    next = if swing == swings { to } else { side * rng.between(45, 62) }
    bends.push(:bend((next - heading).abs() * rng.between(36, 44) / 100, next))
    (heading, side) = (next, -side)
  }

  bends
}

// Each bin has a plot of its own, so that no two cottages touch.
fn put_out_bins(brief: Brief, edit rng: Rng) -> List<Int> {
  plot = (brief.meters - 20) / brief.bins
  List.filled_by(brief.bins, index => start + index * plot + rng.between(12, plot - 12))
}

data Straight { from: Int, meters: Int }

fn straights_ahead(stretches: [Stretch]) -> List<Straight> {
  var straights = List<Straight>(), from = 0
  for stretch in stretches {
    if stretch is :straight(meters) and from > start { straights.push(Straight { from, meters }) }
    from += stretch.meters()
  }

  straights
}

// A group joins on the way to each straight.
fn invite(brief: Brief, stretches: [Stretch], edit rng: Rng) -> List<Arrival> {
  longest_first = straights_ahead(stretches).sorted_by(straight => -straight.meters)
  groups = form_groups(brief, longest_first.size, edit rng)
  var arrivals = List<Arrival>()
  for index, kinds in groups {
    at = max(start, longest_first[index].from - rng.between(45, 85))
    if not kinds.is_empty() { arrivals.push(Arrival { at, kinds }) }
  }

  arrivals.sorted_by(arrival => arrival.at)
}

// The vehicles that need the longest view are in the first groups.
fn form_groups(brief: Brief, count: Int, edit rng: Rng) -> List<List<Kind>> {
  var groups = List.filled(count, List<Kind>())
  if brief.troubles.has(:tractors) {
    for tractor in 0..3 { groups[tractor % 2].push(:tractor) }
  }

  if brief.troubles.has(:wedding) {
    guests = List.filled(rng.between(2, 4), Kind.guest)
    groups[rng.below(2)].extend([Kind.wedding_car] + guests + [Kind.wedding_bus])
  }

  while groups.sum(group => group.size) < brief.vehicles {
    index = groups.find_where(group => group.is_empty()) else rng.below(count)
    groups[index].push(everyday_kinds[rng.below(everyday_kinds.size)])
  }

  groups
}

// A calm driver of the slowest vehicle can still see just enough, with a little over for stopping
// between two whole meters.
fn thickest_fog(arrivals: [Arrival]) -> Size {
  longest =
    arrivals.flat_map(arrival => arrival.kinds).map(calm_gap).max() else panic("someone joins")
  longest.ceil_div(meter) + 2
}

// Heavy traffic comes in convoys. The cars begin far enough away to keep coming all round.
fn send_oncoming(brief: Brief, edit rng: Rng) -> List<Int> {
  is_heavy = brief.troubles.has(:oncoming)
  var noses = List<Int>(), nose = start + rng.between(80, 200)
  while nose < 5 * brief.meters / 2 {
    for _ in 0..if is_heavy { rng.between(3, 4) } else { 1 } {
      noses.push(nose)
      nose += rng.between(20, 28)
    }

    nose += if is_heavy { rng.between(100, 190) } else { rng.between(250, 450) }
  }

  noses
}
