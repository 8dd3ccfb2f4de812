// One shift's round: what it's made of, what always holds of it, and when it's over. Its parts, in
// round/, build it, play it, score it and work out Spare.
import ./car { Car, honks_now }
import ./homeward { WayHome, arm_setback, is_at_next_bin, own_drive }
import ./lane { Lane }
import ./logbook { Score }
import ./oncoming { Oncoming }
import ./order {
  gets_past_only_by_finishing, keeps_order_on_road, leaves_queue_only_to_pass, only_joins,
  order_follows, pulls_out_first_driver, starts_only_fair_passes,
}
import ./route { Route, Stars, depot_of, is_playable, start_line }
import ./shift { Shift }
import ./traffic { Traffic }
import ./truck { Drive, Truck, cruising_speed }
import ./units { meter, second }
import ./week { Day }
import ./weekend { LaneNumber, brief_for }

part round/setup, round/play, round/scoring, round/spare

// The lane goes on for this many meters beyond the depot.
const run_out = 130

pub type Happening = honked(Car) | passed(Car) | collected(bin: Int) | waved
pub data Event { tick: Int, what: Happening }

pub type Outcome = on_time | too_late

pub type Round {
  pub readonly shift: Shift,
  pub readonly route: Route,
  pub readonly traffic: Traffic,
  pub readonly bins_collected: Int = 0,
  pub readonly events: List<Event> = [],
  arrivals_made: Int = 0,
}
  claim if @shift is :weekday(day) { @route == day.route() }
  claim @route.limits == @shift.limits()
  claim is_playable(@route, @traffic.lane.meters() - run_out)
  claim @traffic.lane.meters() == depot_of(@route) + run_out
  claim @traffic.lane.visibility == @route.visibility
  claim 0 <= @traffic.now <= @route.limits.seconds * second

  // The bins that have been emptied are just those that the truck's arm has reached.
  claim 0 <= @bins_collected <= @route.bins.size
  claim every index, bin in @route.bins {
    (index < @bins_collected) == (bin * meter <= @traffic.truck.nose - arm_setback)
  }

  // Cars join on the tick after the truck gets to their turning.
  claim 0 <= @arrivals_made <= @route.arrivals.size
  claim every index, arrival in @route.arrivals {
    if index < @arrivals_made {
      arrival.at * meter <= @traffic.truck.nose
    } else {
      @traffic.truck.nose < arrival.at * meter + cruising_speed
    }
  }
  claim @traffic.joined == @route.arrivals[..@arrivals_made].sum(arrival => arrival.kinds.size)

pub fn Round.finish_line(self) -> Int { (@traffic.lane.meters() - run_out) * meter }

pub fn Round.ticks_left(self) -> Int { @route.limits.seconds * second - @traffic.now }

pub fn Round.seconds_left(self) -> Int { @ticks_left().ceil_div(second) }

// This is none while the round is still going.
pub fn Round.outcome(self) -> Outcome? {
  if @traffic.truck.nose >= @finish_line() { return :on_time }
  if @ticks_left() <= 0 { :too_late } else { none }
}

pub proof fn a_finished_round_is_complete(round: Round) {
  claim if round.outcome() == :on_time {
    round.bins_collected == round.route.bins.size
      and round.traffic.joined == round.route.arrivals.sum(arrival => arrival.kinds.size)
      and round.traffic.now <= round.route.limits.seconds * second
  }
}

pub proof fn nobody_passes_into_the_fog(round: Round) {
  claim every pass in round.traffic.passing { pass.needed_gap() <= round.route.visibility * meter }
}
