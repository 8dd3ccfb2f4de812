// Rounds and traffic for the tests to start from.
import ./car { Kind }
import ./inspection { round_for }
import ./lane { Lane }
import ./oncoming { Oncoming }
import ./round { Round }
import ./shift { Shift }
import ./traffic { Traffic }
import ./truck { Drive }
import ./units { meter, second }

// The truck drives for some ticks, and then the button is held for some more.
pub fn stopped_after(shift: Shift, driving: Int, holding: Int = 10 * second) -> Round {
  var round = round_for(shift)
  for tick in 0..driving + holding { round.step(tick >= driving) }
  round
}

pub fn long_straight(visibility: Int) -> Lane { Lane([:straight(900)], visibility) }

// The truck has been parked for 20 seconds, and these cars have drawn up behind it. None has had a
// chance to pass.
pub fn parked_with(
  kinds: [Kind],
  take lane: Lane,
  nose: Int = 200 * meter,
  take oncoming: List<Oncoming> = [],
) -> Traffic {
  var traffic = Traffic(lane, oncoming, nose)
  for kind in kinds { traffic.join(kind) }
  for _ in 0..20 * second { traffic.advance(:tuck_in) }
  traffic
}

// Drivers pass if they choose to. The button is held if the truck is tucking in.
pub fn drive_for(edit traffic: Traffic, drive: Drive, ticks: Int) {
  for _ in 0..ticks {
    traffic.start_pass(drive == :tuck_in)
    traffic.advance(drive)
  }
}
