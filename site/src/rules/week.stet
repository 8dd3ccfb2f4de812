// The five rounds of the week. Distances in this file are meters along the lane.
import ./route { Arrival, Limits, Route }

pub table Day | label: Str  | place: Str       | blurb: Str {
  monday      | "Monday"    | "Buttercup Lane" | "Three good straights, and time to use them."
  tuesday     | "Tuesday"   | "Harvest Hill"   | "Tractors need the longest view of all."
  wednesday   | "Wednesday" | "Market Road"    | "Watch for what's coming the other way."
  thursday    | "Thursday"  | "Misty Bottom"   | "Fog makes every straight a short one."
  friday      | "Friday"    | "Church Lane"    | "The whole village is late for the wedding."
}

pub fn Day.next(self) -> Day? { Day.all.get(Int(self) + 1) }

pub fn Day.route(self) -> Route {
  match self {
    :monday => buttercup_lane
    :tuesday => harvest_hill
    :wednesday => market_road
    :thursday => misty_bottom
    :friday => church_lane
  }
}

const buttercup_lane = Route {
  stretches: [
    :straight(75), :bend(20, -50), :bend(40, 55), :bend(24, -5), :straight(55), :bend(24, -65),
    :bend(44, 55), :bend(20, 6), :straight(75), :bend(22, 65), :bend(44, -55), :bend(22, 0),
    :straight(65), :bend(18, 45), :bend(18, 0),
  ],
  bins: [88, 122, 196, 246, 345, 392, 428, 505, 545],
  arrivals: [
    Arrival { at: 70, kinds: [:commuter, :commuter] },
    Arrival { at: 170, kinds: [:tractor] },
    Arrival { at: 225, kinds: [:commuter, :van] },
    Arrival { at: 355, kinds: [:wedding_car, :guest, :guest, :wedding_bus] },
  ],
  oncoming: [170, 500, 900],
  limits: Limits { seconds: 120, three_star_honks: 2, two_star_honks: 15 },
}

const harvest_hill = Route {
  stretches: [
    :straight(70), :bend(22, 55), :bend(42, -55), :bend(20, 0), :straight(32), :bend(22, 60),
    :bend(28, -12), :straight(80), :bend(20, -65), :bend(44, 55), :bend(18, 10), :straight(34),
    :bend(26, -55), :bend(22, 5), :straight(75), :bend(22, 60), :bend(40, -45), :bend(18, 0),
  ],
  bins: [84, 112, 180, 268, 308, 338, 402, 480, 530, 566],
  arrivals: [
    Arrival { at: 70, kinds: [:tractor, :commuter] },
    Arrival { at: 140, kinds: [:van, :roadster] },
    Arrival { at: 315, kinds: [:roadster, :commuter] },
    Arrival { at: 345, kinds: [:tractor, :tractor] },
    Arrival { at: 410, kinds: [:commuter] },
    Arrival { at: 545, kinds: [:van] },
  ],
  oncoming: [260, 720, 1350],
  limits: Limits { seconds: 120, three_star_honks: 6, two_star_honks: 20 },
}

const market_road = Route {
  stretches: [
    :straight(70), :bend(20, -50), :bend(36, 45), :bend(18, 0), :straight(85), :bend(22, 58),
    :bend(40, -50), :bend(18, -6), :straight(80), :bend(20, -60), :bend(42, 55), :bend(18, 8),
    :straight(90), :bend(24, -55), :bend(22, 0),
  ],
  bins: [82, 110, 205, 240, 272, 372, 402, 432, 535, 575],
  arrivals: [
    Arrival { at: 70, kinds: [:van, :commuter, :commuter] },
    Arrival { at: 200, kinds: [:tractor] },
    Arrival { at: 240, kinds: [:van, :commuter] },
    Arrival { at: 385, kinds: [:commuter, :van] },
    Arrival { at: 420, kinds: [:van, :roadster] },
  ],
  oncoming: [150, 255, 280, 305, 520, 545, 660, 690, 900, 930, 1040, 1065, 1090, 1115, 1400],
  limits: Limits { seconds: 118, three_star_honks: 3, two_star_honks: 15 },
}

const misty_bottom = Route {
  stretches: [
    :straight(70), :bend(20, 50), :bend(20, 0), :straight(40), :bend(22, -55), :bend(22, 0),
    :straight(45), :bend(22, -58), :bend(42, 50), :bend(18, 5), :straight(50), :bend(20, 58),
    :bend(26, -8), :straight(40), :bend(20, -60), :bend(24, 0), :straight(50), :bend(20, 50),
    :bend(20, 0),
  ],
  visibility: 54,
  bins: [86, 158, 232, 272, 350, 378, 448, 520, 550],
  arrivals: [
    Arrival { at: 70, kinds: [:commuter] },
    Arrival { at: 110, kinds: [:commuter, :van] },
    Arrival { at: 225, kinds: [:commuter, :van] },
    Arrival { at: 300, kinds: [:roadster] },
    Arrival { at: 385, kinds: [:commuter, :commuter, :van] },
    Arrival { at: 440, kinds: [:tractor] },
  ],
  oncoming: [200, 480, 800, 1180],
  limits: Limits { seconds: 112, three_star_honks: 6, two_star_honks: 20 },
}

const church_lane = Route {
  stretches: [
    :straight(70), :bend(22, -55), :bend(40, 50), :bend(20, 0), :straight(45), :bend(22, 58),
    :bend(42, -55), :bend(18, -8), :straight(85), :bend(20, -62), :bend(42, 52), :bend(18, 6),
    :straight(38), :bend(20, 60), :bend(24, 0), :straight(85), :bend(22, -55), :bend(38, 45),
    :bend(18, 0),
  ],
  bins: [84, 116, 206, 240, 335, 376, 408, 488, 580, 622, 660],
  arrivals: [
    Arrival { at: 70, kinds: [:van, :roadster] },
    Arrival { at: 165, kinds: [:tractor, :guest, :guest, :guest] },
    Arrival { at: 345, kinds: [:commuter, :roadster] },
    Arrival { at: 420, kinds: [:wedding_car, :guest, :guest, :wedding_bus, :guest, :guest] },
  ],
  oncoming: [190, 440, 840, 1500],
  limits: Limits { seconds: 135, three_star_honks: 4, two_star_honks: 18 },
}
