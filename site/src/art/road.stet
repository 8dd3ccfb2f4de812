// The road's surface and its shoulder. Sideways distances are meters to the right of its middle.
import browser
import ../rules/geometry { Point, Pose }
import ../rules/lane { Lane, hedge_offset }
import ./brush { Pen, cream, ink, line, placed, slab }
import ./palette { Palette }

pub const tarmac = "#74777d"

pub const lane_offset = 1.5
pub const shoulder_offset = 3.9

// The road is drawn for this many meters beyond each end of the lane.
pub const overrun = 120.0

// A line that runs beside the middle of the road, between two distances along it.
pub fn strip(lane: Lane, from: F64, to: F64, right: F64) -> List<Point> {
  steps = ((to - from) / 1.5).ceil().to_int_clamped(1, 2000)
  List.filled_by(
    steps + 1,
    step => lane.pose(from + (to - from) * F64(step) / F64(steps)).moved(right: right).at,
  )
}

pub fn draw_road(pen: Pen, lane: Lane, palette: Palette) {
  (from, to) = (-overrun, F64(lane.meters()) + overrun)
  middle = strip(lane, from, to, 0.0)
  line(pen, palette.verge, 2.0 * hedge_offset + 2.0, middle)
  line(pen, "#d9c9a0", 1.9, strip(lane, from, to, shoulder_offset))
  line(pen, "#c2b693", 6.7, middle)
  line(pen, tarmac, 6.1, middle)
  for side in [-lane_offset, lane_offset] { line(pen, "#7b7e84", 1.7, strip(lane, from, to, side)) }

  pen.save()
  pen.set_line_dash([1.6, 2.6])
  line(pen, "#e9e4d2", 0.16, middle)
  pen.restore()
}

pub fn draw_finish_line(pen: Pen, pose: Pose) {
  placed(pen, pose, () => {
    for row in 0..3 {
      for square in 0..10 {
        color = if (row + square) % 2 == 0 { cream } else { ink }
        slab(pen, color, 0.6 * F64(row - 1), 0.6 * F64(square) - 2.7, 0.6, 0.6)
      }
    }
  })
}
