// Lays out the fields, hedges and cottages around a lane. The same shift always gets the same ones.
import math { tau }
import random { Rng }
import ../rules/geometry { Point, Pose, blend }
import ../rules/lane { Lane, hedge_offset }
import ../rules/round { Round }
import ../rules/shift { Shift }
import ../rules/units { meter, to_meters }
import ../rules/weekend { brief_for }
import ./road { overrun, strip }

const field_size = 34.0

// The way into the depot is this many meters beyond the finish line.
const depot_gate = 6

pub type Thing = bush | tree | flowers | tuft | sheep | bale | pond | cottage | church | depot

// Whether a hedge would hide it.
pub fn Thing.is_low(self) -> Bool { self is :flowers | :tuft | :sheep | :bale | :pond }

// A prop's `variety` picks its color, and anything else that differs between two of a kind.
pub data Prop { thing: Thing, pose: Pose, radius: F64, variety: Int }

pub type Use = pasture | meadow | wood | crop(Int)

// The corners go clockwise from the northwest.
pub data Field { corners: List<Point>, use: Use }

pub data Countryside { fields: List<Field>, props: List<Prop> }

// The point that's these shares of the way across and down a field.
pub fn Field.spot(self, across: F64, down: F64) -> Point {
  @corners[0].toward(@corners[1], across).toward(@corners[3].toward(@corners[2], across), down)
}

type Planner {
  rng: Rng,
  road: List<Point>,
  // The grid of fields has this many posts each way.
  columns: Int,
  rows: Int,
  landmarks: List<Prop> = [],
  props: List<Prop> = [],
}

fn Planner.new(shift: Shift, lane: Lane) -> Planner {
  match shift {
    :weekday(day) => {
      road = strip(lane, -60.0, F64(lane.meters()), 0.0)
      Planner { rng: random.new(Int(day) + 11), road, columns: 25, rows: 12 }
    }
    // A weekend lane can be longer than any day's, and wander farther north or south.
    :weekend(number) => {
      road = strip(lane, -overrun, F64(lane.meters()) + overrun, 0.0)
      columns = fields_to_cover(road.map(spot => spot.x)) + 3
      rows = 2 * (fields_to_cover(road.map(spot => spot.y.abs())) + 5)
      Planner { rng: random.stream(number, 2), road, columns, rows }
    }
  }
}

fn fields_to_cover(distances: [F64]) -> Int {
  farthest = distances.max() else panic("a road has two ends")
  (farthest / field_size).ceil().to_int_clamped()
}

pub fn countryside_for(round: Round) -> Countryside {
  lane = round.traffic.lane
  var planner = Planner(round.shift, lane)
  planner.build_village(round)
  fields = planner.survey_fields()
  for field in fields { planner.dig_pond(field) }
  for field in fields { planner.stock(field) }
  planner.plant_roadside(lane, round.route.bins + [round.finish_line() / meter + depot_gate])

  Countryside { fields, props: planner.landmarks + planner.props }
}

fn Planner.build_village(edit self, round: Round) {
  lane = round.traffic.lane
  for variety, bin in round.route.bins {
    pose = lane.pose(F64(bin)).moved(right: 13.0)
    @landmarks.push(Prop { thing: :cottage, pose, radius: 6.5, variety })
  }

  finish = lane.pose(to_meters(round.finish_line()) + F64(depot_gate))
  @landmarks.push(Prop { thing: :depot, pose: finish.moved(right: 16.0), radius: 11.0, variety: 0 })
  if has_church(round.shift) {
    @landmarks.push(Prop {
      thing: :church,
      pose: finish.moved(forward: 12.0, right: -16.0),
      radius: 10.0,
      variety: 0,
    })
  }
}

fn has_church(shift: Shift) -> Bool {
  match shift {
    :weekday(day) => day == :friday
    :weekend(number) => brief_for(number).troubles.has(:wedding)
  }
}

// The fields are a grid whose corners have been nudged.
fn Planner.survey_fields(edit self) -> List<Field> {
  (columns, rows) = (@columns, @rows)
  posts = List.filled_by(columns * rows, i => Point {
    x: (F64(i % columns - 2) + 0.5 * @rng.float()) * field_size,
    y: (F64(i / columns - rows / 2) + 0.5 * @rng.float()) * field_size,
  })

  var fields = List<Field>()
  for i in 0..columns * (rows - 1) {
    if i % columns == columns - 1 or not @is_near_road(posts[i], 130.0) { continue }
    corners: List<Point> = [posts[i], posts[i + 1], posts[i + columns + 1], posts[i + columns]]
    fields.push(Field { corners, use: @pick_use() })
  }

  fields
}

fn Planner.pick_use(edit self) -> Use {
  match @rng.below(10) {
    0..=2 => :pasture
    3..=4 => :meadow
    5 => :wood
    else => :crop(@rng.below(60))
  }
}

fn Planner.dig_pond(edit self, field: Field) {
  pose = Pose { at: field.spot(0.5, 0.5), heading: @rng.float() * tau }
  if field.use != :meadow or @is_near_road(pose.at, 24.0) or @rng.chance(0.5) { return }
  @landmarks.push(Prop { thing: :pond, pose, radius: 7.0, variety: 0 })
}

fn Planner.stock(edit self, field: Field) {
  match field.use {
    :pasture => {
      @scatter(field, :tuft, 36, 0.5)
      @scatter(field, :sheep, 9, 1.0)
    }
    :meadow => @scatter(field, :flowers, 64, 1.0)
    :wood => @scatter(field, :tree, 25, 3.3)
    :crop(variety) => if variety % 4 == 0 { @scatter(field, :bale, 9, 0.9) }
  }

  @plant_hedge(field.corners[0], field.corners[1])
  @plant_hedge(field.corners[0], field.corners[3])
}

// Each thing gets a cell of the field to itself, so that none stands on another.
fn Planner.scatter(edit self, field: Field, thing: Thing, count: Int, radius: F64) {
  cells = F64(count).sqrt()
  for i in 0..count {
    across = F64(i).floor_mod(cells) + blend(0.15, 0.85, @rng.float())
    down = (F64(i) / cells).floor() + blend(0.15, 0.85, @rng.float())
    @add_if_room(thing, field.spot(across / cells, down / cells), radius)
  }
}

fn Planner.plant_hedge(edit self, from: Point, to: Point) {
  count = from.distance_to(to).to_int_clamped(1, 100)
  for i in 0..count {
    spot = from.toward(to, F64(i) / F64(count))
    if @rng.chance(0.025) { @add_if_room(:tree, spot, 2.8) } else { @add_if_room(:bush, spot, 0.8) }
  }
}

// The hedge on the right has a gap at each gate. Trees crowd the inside of every bend, to show
// why nobody can see around it.
fn Planner.plant_roadside(edit self, lane: Lane, gates: [Int]) {
  for meters in -60..lane.meters() {
    pose = lane.pose(F64(meters))
    @add(:bush, pose.moved(right: -hedge_offset - 1.1).at, 1.1)
    if gates.all(gate => (gate - meters).abs() > 2) {
      @add(:bush, pose.moved(right: hedge_offset + 1.1).at, 1.1)
    }

    turn = lane.pose(F64(meters + 1)).heading - pose.heading
    if meters % 6 == 0 and turn != 0.0 {
      @add_if_room(:tree, pose.moved(right: turn.sign() * blend(8.4, 11.5, @rng.float())).at, 2.7)
    }
  }
}

fn Planner.add_if_room(edit self, thing: Thing, at: Point, radius: F64) {
  // Only a tree may hang over the roadside hedge.
  hedge_room = if thing == :tree { 0.6 } else { 2.0 }
  if @is_near_road(at, hedge_offset + hedge_room + radius) { return }
  if @landmarks.any(landmark => landmark.pose.at.distance_to(at) < landmark.radius + radius) {
    return
  }

  @add(thing, at, radius)
}

fn Planner.add(edit self, thing: Thing, at: Point, radius: F64) {
  pose = Pose { at, heading: @rng.float() * tau }.moved(forward: 0.2)
  size = blend(0.8, 1.2, @rng.float())
  @props.push(Prop { thing, pose, radius: radius * size, variety: @rng.below(60) })
}

// A lane always makes headway to the east, so only a short piece of it can be near a point.
fn Planner.is_near_road(self, at: Point, distance: F64) -> Bool {
  first = @road.partition_point(spot => spot.x < at.x - distance)
  last = @road.partition_point(spot => spot.x <= at.x + distance)
  @road[first..last].any(spot => spot.distance_to(at) < distance)
}
