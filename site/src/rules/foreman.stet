// The foreman works out a three-star drive by rehearsing the round, and then only presses the
// button at the ticks that he noted.
import ./round { Round }
import ./spots { should_yield }
import ./units { second }

// He leaves more time than he needs, so that someone who copies him by eye has a fair chance.
const wanted_spare = 4

// Nobody can change the button faster than this.
const reaction_time = second / 2

// While the shoulder stays green, he thinks about stopping this often.
const second_thoughts = 2 * second

// The button is down from the first of these ticks until just before the second.
pub data Stop { press: Int, release: Int }

pub type Plan { pub readonly stops: List<Stop> = [] }
  // His presses and releases are at least half a second apart.
  claim every stop in @stops { 2 * (stop.release - stop.press) >= second }
  claim every later in 1..@stops.size {
    2 * (@stops[later].press - @stops[later - 1].release) >= second
  }

pub fn Plan.is_holding(self, tick: Int) -> Bool {
  @stops.any(stop => stop.press <= tick < stop.release)
}

fn Plan.with_stop(self, stop: Stop) -> Plan? {
  if stop.release < stop.press + reaction_time { return none }
  if @stops.last() is some(last) and stop.press < last.release + reaction_time { return none }
  Plan { stops: @stops + [stop] }
}

// How the round ends for anyone who presses the button just when the plan says.
pub fn Plan.play(self, round: Round) -> Round { round.played(now => @is_holding(now.traffic.now)) }

// How a rehearsal stands just after a stop.
data Progress { past: Int, honks: Int, spare: Int }

fn Progress.is_no_better(self, other: Progress) -> Bool {
  @past == other.past and @honks >= other.honks and @spare <= other.spare
}

// This is none if he finds no way to three stars, though there may still be one.
pub fn plan_for(round: Round) -> Plan? {
  claim if result is some(plan) {
    plan.play(round).stars() == 3 and plan.play(round).ticks_left() >= 2 * second
  }

  var dead_ends = List<Progress>()
  plan = try search(round, Plan {}, edit dead_ends)
  ending = plan.play(round)
  if ending.stars() == 3 and ending.seconds_left() >= wanted_spare { plan } else { none }
}

// He tries stopping at each green in turn, and drives on if that doesn't end in three stars.
fn search(take round: Round, plan: Plan, edit dead_ends: List<Progress>) -> Plan? {
  progress = Progress {
    past: round.traffic.past.size,
    honks: round.honks(),
    spare: try round.spare(),
  }

  if progress.spare < wanted_spare or dead_ends.any(end => progress.is_no_better(end)) {
    return none
  }

  var green_ticks = 0
  while round.honks() <= round.route.limits.three_star_honks {
    if round.outcome() is not none { return plan }

    green_ticks = if should_yield(round.traffic) { green_ticks + 1 } else { 0 }
    if green_ticks % second_thoughts == 1
        and try_stopping(round, plan, edit dead_ends) is some(found) {
      return found
    }

    round.step(false)
  }

  dead_ends.push(progress)
  none
}

// He holds the button for as long as that helps anyone.
fn try_stopping(round: Round, plan: Plan, edit dead_ends: List<Progress>) -> Plan? {
  var after = copy round
  while after.outcome() is none
      and (not after.traffic.truck.is_parked()
        or after.traffic.is_truck_held()
        or should_yield(after.traffic)) {
    after.step(true)
  }

  if after.traffic.past.size == round.traffic.past.size { return none }
  longer = try plan.with_stop(Stop { press: round.traffic.now, release: after.traffic.now })
  search(after, longer, edit dead_ends)
}
