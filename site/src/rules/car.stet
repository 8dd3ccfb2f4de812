// The vehicles that catch up with the truck, and the tempers of their drivers.
import ./units { meter, meters_per_second, second }

// Lengths are in millimeters, top speeds in millimeters a tick, and patience in ticks. A vehicle's
// acceleration is the speed that it can gain in one tick.
pub table Kind | label: Str      | length: Int | top_speed: Int | acceleration: Int | patience: Int {
  commuter     | "Commuter"      | 4200        | 750            | 10                | 260
  roadster     | "Roadster"      | 4200        | 950            | 20                | 160
  van          | "Delivery van"  | 5200        | 700            | 7                 | 220
  tractor      | "Tractor"       | 8000        | 520            | 4                 | 440
  wedding_car  | "Wedding car"   | 5200        | 700            | 8                 | 320
  guest        | "Wedding guest" | 4000        | 750            | 10                | 300
  wedding_bus  | "Wedding bus"   | 7600        | 620            | 6                 | 340
}

// The space that a driver leaves to the vehicle in front when they're both standing.
pub const standing_gap = 2500

// A driver who has run out of patience honks this often.
pub const honk_interval = 4 * second

// A perfectly calm driver wants this much more road than a pass needs.
const calm_margin = 10 * meter

pub data Car {
  // Cars are numbered from 0, in the order that they joined.
  number: Int,
  kind: Kind,
  nose: Int,
  speed: Int = 0,
  // How many ticks the driver has been held up for, and whether the latest tick was one.
  waited: Int = 0,
  is_held_up: Bool = false,
}

pub fn Car.tail(self) -> Int { @nose - @kind.length }

pub fn Car.patience_left(self) -> Int { max(0, @kind.patience - @waited) }

pub fn Car.is_fed_up(self) -> Bool {
  claim result == (@waited >= @kind.patience)

  @patience_left() == 0
}

// A driver who is held up honks as their patience runs out, and then every four seconds.
pub spec fn honks_now(car: Car) -> Bool {
  overdue = car.waited - car.kind.patience
  car.is_held_up and overdue >= 0 and overdue % (4 * second) == 0
}

pub fn Car.is_honking(self) -> Bool {
  claim result == honks_now(self)

  @is_held_up and @is_fed_up() and (@waited - @kind.patience) % honk_interval == 0
}

// The road that the driver wants to spare. It shrinks with their patience.
pub fn Car.margin(self) -> Int {
  // However cross drivers get, they never settle for less road than a pass needs.
  claim result >= 0
  claim (result > 0) == (@waited < @kind.patience)
  claim if @waited == 0 { result == 10 * meter }
  claim if @waited > 0 { result < 10 * meter }

  calm_margin * @patience_left() / @kind.patience
}

// The speed for the next tick on an open road.
pub fn Kind.speed_up(self, speed: Int) -> Int { max(0, min(speed + @acceleration, @top_speed)) }

// The fastest that a driver will go with this much road between them and the vehicle in front.
pub fn following_speed(gap: Int, leader_speed: Int) -> Int {
  claim 0 <= result <= max(0, gap - standing_gap)

  room = gap - standing_gap
  creep = meters_per_second
  keeping_distance = room / 8 + creep
  closing_gently = leader_speed + room / 22 + creep
  max(0, min(room, min(keeping_distance, closing_gently)))
}
