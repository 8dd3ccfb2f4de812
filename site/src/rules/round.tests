fn play(day: Day, is_holding: fn(Round) -> Bool) -> Round {
  var round = Round(day)
  while round.outcome() is none { round.step(is_holding(round)) }
  round
}

test "a truck that never yields empties every bin in time, and earns one star" {
  round = play(each(Day.all), _ => false)
  expect round.outcome() == :on_time and round.stars() == 1
  expect round.bins_collected == round.route.bins.size
  expect round.traffic.joined == round.route.arrivals.sum(arrival => arrival.kinds.size)
}

test "a truck that never moves hears no honks, and earns nothing" {
  round = play(each(Day.all), _ => true)
  expect round.outcome() == :too_late and round.seconds_left() == 0
  expect (round.honks(), round.bins_collected, round.stars()) == (0, 0, 0)
}
