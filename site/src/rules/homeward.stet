// The truck's way home to the depot with the button up. Once it's moving, no other vehicle can
// delay it, so the way can be worked out from the bins alone.
import ./truck { Drive, Truck }
import ./units { meter }

// The truck's arm is this far behind its nose, and the truck slows this far before a bin.
pub const arm_setback = 3 * meter
const slowing_distance = 4 * meter

fn distance_to_bin(bins: [Int], emptied: Int, truck: Truck) -> Int? {
  bin = try bins.get(emptied)
  bin * meter - (truck.nose - arm_setback)
}

pub fn is_at_next_bin(bins: [Int], emptied: Int, truck: Truck) -> Bool {
  distance_to_bin(bins, emptied, truck) is some(distance) and distance <= 0
}

// How the truck drives when it's left to itself.
pub fn own_drive(bins: [Int], emptied: Int, truck: Truck) -> Drive {
  if distance_to_bin(bins, emptied, truck) is some(distance) and distance <= slowing_distance {
    :collect
  } else {
    :cruise
  }
}

// The truck first stands for `waiting` ticks, while those who are passing it get by.
pub data WayHome { truck: Truck, emptied: Int, waiting: Int, ticks_left: Int }

// What's left of it one tick later.
pub fn WayHome.next(self, bins: [Int]) -> WayHome {
  ticks_left = @ticks_left - 1
  if @waiting > 0 { return WayHome { ..self, waiting: @waiting - 1, ticks_left } }

  truck = @truck.after(own_drive(bins, @emptied, @truck))
  emptied = if is_at_next_bin(bins, @emptied, truck) { @emptied + 1 } else { @emptied }
  WayHome { truck, emptied, waiting: 0, ticks_left }
}

pub spec fn left_on_arrival(way: WayHome, bins: [Int], depot: Int) -> Int? {
  decreases max(0, way.ticks_left)

  if way.truck.nose >= depot { return way.ticks_left }
  if way.ticks_left <= 0 { none } else { left_on_arrival(way.next(bins), bins, depot) }
}

// The ticks that will be left at the depot, or none if it will have closed.
pub fn WayHome.ticks_to_spare(self, bins: [Int], depot: Int) -> Int? {
  claim result == left_on_arrival(self, bins, depot)

  var way = self
  while way.truck.nose < depot {
    invariant left_on_arrival(way, bins, depot) == left_on_arrival(self, bins, depot)

    if way.ticks_left <= 0 { return none }
    way = way.next(bins)
  }

  way.ticks_left
}
