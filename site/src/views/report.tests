test "a round that runs out of time says how many bins it got to" {
  var round = Round(:monday)
  while round.outcome() is none { round.step(round.traffic.truck.nose > 210_000) }
  expect verdict(round)
    == "Time ran out with 3 of 9 bins emptied. Try fewer stops, or shorter ones."
}
