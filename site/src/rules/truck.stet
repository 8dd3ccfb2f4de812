// The garbage truck, which drives itself. The player only says whether to tuck it in.
import ./units { meter, meters_per_second }

pub const truck_length = 7 * meter
pub const cruising_speed = 7 * meters_per_second
pub const collecting_speed = 3 * meters_per_second

// It takes this many ticks to cross from the lane to the shoulder.
pub const full_tuck = 16

const acceleration = 10
const braking = 22

// This is about how far the truck rolls on once the button is pressed.
pub const stopping_distance = cruising_speed * cruising_speed / (2 * braking)

pub data Truck {
  nose: Int,
  speed: Int = 0,
  // This is 0 in the lane, and `full_tuck` on the shoulder.
  tuck: Int = 0,
  // This is how the tuck changed in the latest tick.
  steering: Int = 0,
}

pub type Drive = cruise | collect | tuck_in

pub fn Truck.tail(self) -> Int { @nose - truck_length }

pub fn Truck.is_parked(self) -> Bool { @speed == 0 and @tuck == full_tuck }

// Where its nose will come to rest if the button is held from now on.
pub fn Truck.resting_nose(self) -> Int {
  claim if @speed == 0 { result == @nose }

  ticks = @speed / braking
  @nose + ticks * @speed - braking * ticks * (ticks + 1) / 2
}

// The truck one tick later.
pub fn Truck.after(self, drive: Drive) -> Truck {
  claim @nose <= result.nose <= @nose + cruising_speed
  claim if @is_parked() and drive == :tuck_in { result.nose == @nose and result.is_parked() }
  claim if result.is_parked() { result.nose == @nose and result.tuck == full_tuck }

  // Tucking in slows the truck and takes it toward the shoulder. Anything else drives it back.
  claim if drive == :tuck_in {
    result.tuck == min(@tuck + 1, full_tuck) and (result.speed == 0 or result.speed < @speed)
  } else {
    result.tuck == max(@tuck - 1, 0) and (@speed < 0 or result.nose > @nose)
  }

  claim if drive == :tuck_in and 0 <= @speed <= cruising_speed {
    result.resting_nose() == @resting_nose()
  }

  wanted = match drive {
    :cruise => cruising_speed
    :collect => collecting_speed
    :tuck_in => 0
  }

  speed = wanted.clamp(@speed - braking, @speed + acceleration).clamp(0, cruising_speed)
  tuck = if drive == :tuck_in { min(@tuck + 1, full_tuck) } else { max(@tuck - 1, 0) }
  Truck { nose: @nose + speed, speed, tuck, steering: tuck - @tuck }
}
