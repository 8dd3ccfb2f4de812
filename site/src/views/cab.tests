import ../rules/lane { Lane }
import ../rules/oncoming { Oncoming }

fn commuter_waiting(visibility: Int, take oncoming: List<Oncoming> = []) -> Traffic {
  var traffic = Traffic(Lane([:straight(400)], visibility), oncoming, 100_500)
  traffic.join(:commuter)
  for _ in 0..200 { traffic.advance(:tuck_in) }
  traffic
}

test "the mirror says why a driver is waiting" {
  expect mirror_text(commuter_waiting(55), true) == "Commuter sees 55 m and wants 56 m."
  expect mirror_text(commuter_waiting(56), true) == "Commuter sees 56 m and wants 56 m."
  blocked = commuter_waiting(90, oncoming: [Oncoming { start: 200 * meter }])
  expect mirror_text(blocked, true) == "Commuter sees a car coming."
}

test "the mirror says when to let go, and why the truck hasn't moved" {
  var traffic = commuter_waiting(90)
  traffic.start_pass(true)
  expect mirror_text(traffic, true) == "Nobody is waiting, so let go."
  expect mirror_text(traffic, false) == "You'll pull out as soon as they're past."
}
