test "the map is flat on a straight, and bulges to the outside of each bend" {
  stretches: List<Stretch> = [:straight(10), :bend(20, 50), :bend(20, 0), :straight(10)]
  expect [5, 20, 40, 55].map(meters => wiggle(stretches, meters)) == [0.0, -3.0, 3.0, 0.0]
}

test "the map runs from the start line to the depot" {
  expect [70, 170, 470].map(meters => across(meters, 470)) == [0.0, 90.0, 360.0]
}
