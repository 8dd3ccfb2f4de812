import ./units { meter, second }

test "an oncoming car closes the gap until the whole of it has gone by" {
  lane = Lane([:straight(300)], 90)
  oncoming = [Oncoming { start: 900 * meter }, Oncoming { start: 200 * meter }]
  car = Car { number: 0, kind: :tractor, nose: 100 * meter }
  gaps =
    [0, 5, 12, 14, 15].map(seconds => visible_gap(lane, oncoming, car, seconds * second) / meter)
  expect gaps == [90, 60, 4, -12, 90]
}
