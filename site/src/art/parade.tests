test "the portrait has everyone once, on the right side of the truck, with their own honks" {
  var round = Round(:monday)
  while round.outcome() is none { round.step(false) }
  all = marchers(round)
  numbers = all.map(marcher => if marcher is :car(car, _) { car.number } else { -1 })
  expect numbers == [8, 7, 6, 5, 4, 3, 2, -1, 1, 0]
  expect all.sum(marcher => if marcher is :car(_, honks) { honks } else { 0 }) == 50
}
