// A face for each car that's still following, since only the nearest few are on the screen.
import ../art/face { face_color, mouth_at }
import ../game
import ../rules/car { Car }

pub view Faces() {
  <div id="faces" role="group" aria-label="Following, from the front">
    for car in game.round.traffic.followers() key car.number {
      <Face name={car.kind.label} percent={percent_left(car)}/>
    }
  </div>
}

view Face(name: Str, percent: Int) {
  live calm = F64(percent) / 100.0

  <svg viewBox="-13 -13 26 26" role="img" aria-label="{name}, {mood(percent)}">
    <circle r="13"/>
    <circle class="ring" r="11" pathLength="100" stroke-dasharray="{percent} 100"/>
    (hue, saturation, lightness) = face_color(@calm)
    <circle r="9" fill="hsl({hue} {saturation}% {lightness}%)"/>
    <circle cx="-3" cy="-2.2" r="1.4"/>
    <circle cx="3" cy="-2.2" r="1.4"/>
    <path d={mouth_path(@calm)}/>
  </svg>
}

// A curve's control point is twice as far from its corners as its middle is.
fn mouth_path(calm: F64) -> Text {
  (corner, middle) = (mouth_at(calm, 1.0), mouth_at(calm, 0.0))
  "M {-corner.x} {corner.y} q {corner.x} {2.0 * (middle.y - corner.y)} {2.0 * corner.x} 0"
}

// This rounds up, so that a driver who has any patience left never looks out of it.
fn percent_left(car: Car) -> Int {
  claim (result == 0) == car.is_fed_up()

  (100 * car.patience_left()).ceil_div(car.kind.patience)
}

fn mood(percent: Int) -> Text {
  if percent == 0 { "out of patience" } else { "{percent}% patience" }
}
