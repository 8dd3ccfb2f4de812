// A portrait of everyone who joined the round, in the order that they ended it.
import browser
import ../rules/car { Car }
import ../rules/geometry { Point, Pose }
import ../rules/round { Round }
import ../rules/truck { truck_length }
import ../rules/units { to_meters }
import ./brush { Pen, disc, fit, honk_red, ink, slab, write, yellow }
import ./cars { draw_car }
import ./garbage_truck { draw_truck }
import ./palette { palette_for }
import ./road { tarmac }

// There are this many meters between one vehicle and the next.
const spacing = 2.0

// The portrait is taken in the same season, whatever the round's was.
const verge = palette_for(:monday).verge

type Marcher = truck | car(Car, honks: Int)

// This begins at the back of the queue.
fn marchers(round: Round) -> List<Marcher> {
  traffic = round.traffic
  cars = traffic.past + traffic.followers()
  var all = cars.map(car => Marcher.car(car, round.honks_by(car.number)))
  all.insert(traffic.past.size, :truck)
  all.reversed()
}

fn Marcher.room(self) -> F64 {
  spacing + to_meters(if self is :car(car, _) { car.kind.length } else { truck_length })
}

pub fn draw_parade(canvas: HTMLCanvasElement, round: Round) {
  pen = canvas.get_context("2d") else return
  _ = fit(canvas, pen)
  (width, height) = (F64(canvas.client_width), F64(canvas.client_height))
  all = marchers(round)
  slab(pen, verge, width / 2.0, height / 2.0, width, height)

  // The parade takes two rows, with its front half on top.
  (back, front) = (all[..all.size / 2], all[all.size / 2..])
  scale = min(height / 18.0, width / (spacing + max(length_of(back), length_of(front))))
  draw_row(pen, front, width, 0.33 * height, scale)
  draw_row(pen, back, width, 0.8 * height, scale)
}

fn length_of(row: [Marcher]) -> F64 { row.sum(marcher => marcher.room()) }

fn draw_row(pen: Pen, row: [Marcher], width: F64, y: F64, scale: F64) {
  slab(pen, tarmac, width / 2.0, y, width, 3.8 * scale)
  var left = (width - scale * length_of(row)) / 2.0
  for marcher in row {
    draw_marcher(pen, marcher, Point { x: left + scale * marcher.room() / 2.0, y }, scale)
    left += scale * marcher.room()
  }
}

fn draw_marcher(pen: Pen, marcher: Marcher, at: Point, scale: F64) {
  pose = Pose { at: Point { x: at.x / scale, y: at.y / scale }, heading: 0.0 }
  pen.save()
  pen.scale(scale, scale)
  match marcher {
    :truck => draw_truck(pen, pose, false, 0.0)
    :car(car, _) => draw_car(pen, car.kind, car.number, pose, 0.0)
  }

  pen.restore()

  if marcher is :car(_, honks) and honks > 0 {
    y = at.y - 1.9 * scale - 12.0
    disc(pen, ink, at.x, y, 10.5)
    disc(pen, yellow, at.x, y, 9.0)
    write(pen, honk_red, 11, "{honks}", at.x, y + 0.5)
  }
}
