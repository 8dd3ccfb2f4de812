// The bins at the cottage gates, and the arm that empties them.
import browser
import math { pi }
import ../rules/geometry { Pose }
import ../rules/round { Round }
import ./brush { Pen, disc, ink, line, placed, shadow, shadow_of, slab, yellow }
import ./figures { age_of, truck_pose }

const curb_offset = 5.7
const lift_seconds = 0.9

pub fn draw_bins(pen: Pen, round: Round, lag: F64) {
  for index, meters in round.route.bins {
    curb = round.traffic.lane.pose(F64(meters)).moved(right: curb_offset)
    emptied = round.events.first_where(event => event.what == :collected(index))
    age = emptied.map(event => age_of(event.tick, round.traffic, lag))
    if age is some(seconds) and 0.0 < seconds < lift_seconds {
      draw_lift(pen, curb, truck_pose(round.traffic, lag), seconds / lift_seconds)
    } else {
      draw_bin(pen, curb, (age else 0.0) <= 0.0)
    }
  }
}

// The arm swings the bin up over the hatch, and puts it back empty.
fn draw_lift(pen: Pen, curb: Pose, truck: Pose, progress: F64) {
  height = (progress * pi).sin()
  bin = Pose { ..curb, at: curb.at.toward(truck.moved(forward: 0.4, right: 0.5).at, height) }
  arm = [truck.moved(forward: 0.4, right: 1.1).at, bin.at]
  line(pen, ink, 0.5, arm)
  line(pen, yellow, 0.26, arm)
  draw_bin(pen, bin, progress < 0.5, size: 1.0 + 0.4 * height)
}

fn draw_bin(pen: Pen, pose: Pose, is_full: Bool, size: F64 = 1.0) {
  placed(pen, shadow_of(pose, size), () => slab(pen, shadow, 0.0, 0.0, 1.4, 1.4, corner: 0.3))
  placed(pen, pose, () => {
    pen.scale(size, size)
    slab(pen, "#1f4f8f", 0.0, 0.0, 1.4, 1.4, corner: 0.3)
    slab(pen, if is_full { ink } else { "#3f86d4" }, 0.0, 0.0, 1.04, 1.04, corner: 0.2)
    if is_full {
      disc(pen, "#8b978e", -0.18, 0.18, 0.34)
      disc(pen, "#f1f3ec", 0.17, -0.15, 0.38)
    }
  })
}
