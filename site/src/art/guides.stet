// The marks that show what the drivers are thinking.
import browser
import ../rules/advice { Outlook, good_stretches }
import ../rules/car { Car }
import ../rules/geometry { Point }
import ../rules/lane { Lane }
import ../rules/traffic { Traffic }
import ../rules/units { meter, to_meters }
import ./brush { Pen, cream, disc, ink, placed, polygon, segment }
import ./figures { lagging }
import ./road { shoulder_offset, strip }

const go_green = "#2fcf7a"
const wait_amber = "#ffc933"

// Paints the shoulder green wherever the truck's cab could stop to give this driver enough view.
pub fn draw_good_spots(pen: Pen, traffic: Traffic, driver: Car, finish_line: Int) {
  lane = traffic.lane
  for (first, last) in good_stretches(lane, driver, traffic.truck.nose) {
    // There's nothing to gain by stopping at the depot's door.
    if last * meter > finish_line { continue }
    polygon(
      pen,
      go_green,
      band(lane, F64(first), F64(last), shoulder_offset - 0.85, shoulder_offset + 0.85),
    )
    for spot in first + 1..last {
      if spot % 3 != 0 { continue }
      placed(pen, lane.pose(F64(spot)).moved(right: shoulder_offset), () => {
        for y in [-0.45, 0.45] { segment(pen, cream, 0.2, (-0.25, y), (0.25, 0.0)) }
      })
    }
  }
}

// Lights up the road that the driver can see, and marks how far it has to reach.
pub fn draw_sight(pen: Pen, lane: Lane, view: Outlook, lag: F64) {
  eye = lagging(view.driver.nose, view.driver.speed, lag)
  beam = if view.is_clear() { "rgb(100 255 170 / 0.62)" } else { "rgb(255 228 110 / 0.62)" }
  polygon(pen, beam, band(lane, eye, eye + to_meters(view.sees), -2.7, -0.3))
  placed(pen, lane.pose(eye + to_meters(view.wants)), () => {
    segment(pen, ink, 0.6, (0.0, -0.3), (0.0, -3.6))
    disc(pen, ink, 0.0, -3.8, 0.85)
    segment(pen, cream, 0.3, (0.0, -0.3), (0.0, -3.6))
    disc(pen, if view.is_clear() { go_green } else { wait_amber }, 0.0, -3.8, 0.68)
  })
}

fn band(lane: Lane, from: F64, to: F64, left: F64, right: F64) -> List<Point> {
  strip(lane, from, to, left) + strip(lane, from, to, right).reversed()
}
