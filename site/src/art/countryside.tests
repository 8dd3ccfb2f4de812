import ../rules/inspection { open_lane }
import ../rules/week { Day }

test "nothing grows or is built on the road or its shoulder" {
  round = Round(each(Day.all))
  road = strip(round.traffic.lane, 0.0, to_meters(round.finish_line()) + 90.0, 0.0)
  props = countryside_for(round).props
  expect props.count(prop => prop.thing == :cottage) == round.route.bins.size
  for prop in props {
    expect road.all(spot => spot.distance_to(prop.pose.at) - prop.radius > 4.5)
  }
}

test "no weekend lane runs into itself, or has scenery on any of the road that's drawn" {
  set_time_limit(240s)
  batch = each(0..9)
  for number in 111 * batch + 1..=111 * (batch + 1) {
    round = open_lane(number)
    road = strip(round.traffic.lane, -120.0, F64(round.traffic.lane.meters()) + 120.0, 0.0)

    // Each step of 1.5 m takes the road well to the east.
    for step in 1..road.size { expect road[step].x - road[step - 1].x > 0.6 }

    land = countryside_for(round)
    for prop in land.props {
      (at, room) = (prop.pose.at, prop.radius + 4.5)
      first = road.partition_point(spot => spot.x < at.x - room)
      last = road.partition_point(spot => spot.x <= at.x + room)
      expect road[first..last].all(spot => spot.distance_to(at) > room)
    }

    end = round.traffic.lane.pose(F64(round.traffic.lane.meters())).at
    expect land.fields.any(field => field.spot(0.5, 0.5).distance_to(end) < 40.0)
  }
}
