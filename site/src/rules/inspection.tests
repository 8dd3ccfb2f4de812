import ./car { Kind }
import ./foreman { expect_winning_plan }
import ./route { Route }
import ./spots { should_yield }
import ./traffic { Traffic }
import ./units { meter, second }
import ./weekend { lanes_up_to }

fn kinds_on(round: Round) -> List<Kind> { round.route.arrivals.flat_map(arrival => arrival.kinds) }

// Parks the truck at the longest view between the turning and the depot, with one calm driver.
fn can_pass_after(round: Round, turning: Int, kind: Kind) -> Bool {
  lane = round.traffic.lane
  spots = List.filled_by(round.finish_line() / meter - turning, index => (turning + index) * meter)
  best = spots.max_by(nose => lane.sight(nose - 9500)) else return false
  var traffic = Traffic(lane, [], best)
  traffic.join(kind)
  for tick in 0..20 * second {
    traffic.start_pass(tick >= 10 * second)
    traffic.advance(:tuck_in)
  }

  traffic.past.size == 1
}

fn expect_true_card(number: LaneNumber, round: Round) {
  (blurb, kinds) = (brief_for(number).blurb(), kinds_on(round))
  expect blurb.contains("fog") == round.route.is_foggy()
  expect blurb.contains("oncoming") == (round.route.oncoming.size >= 12)
  expect blurb.contains("tractors") == (kinds.count(kind => kind == :tractor) >= 3)
  expect blurb.contains("wedding") == (kinds.has(:wedding_car) and kinds.has(:guest))
}

test "every lane from 1 to 999 is the right size, is as its card says, and is fair" {
  set_time_limit(240s)
  batch = each(0..9)
  for number in 111 * batch + 1..=111 * (batch + 1) {
    round = open_lane(number)
    route = round.route
    expect 450 * meter <= round.finish_line() - round.traffic.truck.nose <= 750 * meter
    expect 8 <= route.bins.size <= 12 and route.limits.three_star_honks <= 10
    expect_true_card(number, round)
    for arrival in route.arrivals {
      expect arrival.kinds.all(kind => can_pass_after(round, arrival.at, kind))
    }

    unstopped = round.played(_ => false)
    expect unstopped.stars() == 1 and unstopped.seconds_left() == round.spare()
    expect 8 <= unstopped.traffic.joined <= 16
    expect_winning_plan(unstopped.afresh())
  }
}

test "stopping at every green misses three stars on at least 30 of the first 100 lanes" {
  set_time_limit(240s)
  rounds = lanes_up_to(100).map(open_lane)
  expect rounds.count(round => round.played(now => should_yield(now.traffic)).stars() < 3) >= 30
  expect Set.of(rounds.map(round => round.route.stretches)).size == 100
}

fn figures_of(route: Route) -> List<Int> {
  limits = route.limits
  route.stretches.flat_map(stretch => [
    stretch.meters(),
    if stretch is :bend(_, to) { to } else { 0 },
  ])
    + route.arrivals.flat_map(arrival => arrival.kinds.map(kind => 7 * arrival.at + Int(kind)))
    + route.bins
    + route.oncoming
    + [route.visibility, limits.seconds, limits.three_star_honks, limits.two_star_honks]
}

// Players' bests are saved by number. A change to the drafts, the foreman or the rules of driving
// can give a number a different lane, and then this fails.
test "each number still gives the lane that it always has" {
  set_time_limit(10m)
  var checksum = 0
  for number in reverse 1..=999 {
    for figure in figures_of(open_lane(number).route) {
      checksum = (31 * checksum + figure).floor_mod(1_000_000_007)
    }
  }

  expect checksum == 622_528_244
}
