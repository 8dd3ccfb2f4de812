// The truck is -1.
fn number_of(marcher: Marcher) -> Int {
  if marcher is :car(car, _) { car.number } else { -1 }
}

test "the portrait has everyone once, on the right side of the truck, with their own honks" {
  var round = Round(:monday)
  while round.outcome() is none { round.step(false) }
  all = marchers(round)
  expect all.map(number_of) == [8, 7, 6, 5, 4, 3, 2, -1, 1, 0]
  expect all.sum(marcher => if marcher is :car(_, honks) { honks } else { 0 }) == 50
}

test "a car that has only just pulled out when time runs out keeps its place in the portrait" {
  var round = Round(:wednesday)
  for index, ticks in [49, 43, 465, 173, 145, 250, 459, 241, 282, 275] {
    for _ in 0..ticks { round.step(index % 2 == 1) }
  }

  expect round.outcome() == :too_late
  expect round.traffic.passing.map(pass => pass.car.number) == [3, 5, 6, 7, 9]
  expect marchers(round).map(number_of) == [9, 8, 7, 6, 5, 3, -1, 4, 2, 1, 0]
}
