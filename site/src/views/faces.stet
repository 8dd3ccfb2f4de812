// A face for each car that's still following, since only the nearest few are on the screen.
import ../game
import ../rules/car { Car }

pub view Faces() {
  <div id="faces" role="group" aria-label="Following, from the front">
    for car in game.round.traffic.followers() key car.number {
      <Face name={car.kind.label} percent={percent_left(car)}/>
    }
  </div>
}

// This matches the faces on the road. Its smile fades as the ring around it runs down.
view Face(name: Str, percent: Int) {
  live calm = F64(percent) / 100.0
  live smile = 2.0 * @calm - 1.0

  <svg viewBox="-13 -13 26 26" role="img" aria-label="{name}, {mood(percent)}">
    <circle r="13"/>
    <circle class="ring" r="11" pathLength="100" stroke-dasharray="{percent} 100"/>
    <circle r="9" fill="hsl({4.0 + 110.0 * @calm} 90% 64%)"/>
    <circle cx="-3" cy="-2.2" r="1.4"/>
    <circle cx="3" cy="-2.2" r="1.4"/>
    <path d="M -3.8 {3.6 - 1.2 * @smile} q 3.8 {4.8 * @smile} 7.6 0"/>
  </svg>
}

// This rounds up, so that a driver who has any patience left never looks out of it.
fn percent_left(car: Car) -> Int {
  claim (result == 0) == car.is_fed_up()

  (100 * car.patience_left()).ceil_div(car.kind.patience)
}

fn mood(percent: Int) -> Text {
  if percent == 0 { "out of patience" } else { "{percent}% patience" }
}
