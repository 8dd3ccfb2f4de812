import ../rules/week { Day }

test "nothing grows or is built on the road or its shoulder" {
  round = Round(each(Day.all))
  road = strip(round.traffic.lane, 0.0, to_meters(round.finish_line()) + 90.0, 0.0)
  props = countryside_for(round).props
  expect props.count(prop => prop.thing == :cottage) == round.route.bins.size
  for prop in props {
    expect road.all(spot => spot.distance_to(prop.pose.at) - prop.radius > 4.5)
  }
}
