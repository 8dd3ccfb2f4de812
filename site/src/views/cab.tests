import ../rules/lane { Lane }
import ../rules/oncoming { Oncoming }
import ../rules/round { Round }

fn commuter_waiting(visibility: Int, take oncoming: List<Oncoming> = []) -> Traffic {
  var traffic = Traffic(Lane([:straight(400)], visibility), oncoming, 100_500)
  traffic.join(:commuter)
  for _ in 0..200 { traffic.advance(:tuck_in) }
  traffic
}

test "the mirror says why a driver is waiting" {
  expect mirror_text(commuter_waiting(55), true) == "Commuter sees 55 m and wants 56 m."
  expect mirror_text(commuter_waiting(56), true) == "Commuter sees 56 m and wants 56 m."
  blocked = commuter_waiting(90, oncoming: [Oncoming { start: 200 * meter }])
  expect mirror_text(blocked, true) == "Commuter sees a car coming."
}

test "the mirror says when to let go, and why the truck hasn't moved" {
  var traffic = commuter_waiting(90)
  traffic.start_pass(true)
  expect mirror_text(traffic, true) == "Nobody is waiting, so let go."
  expect mirror_text(traffic, true, is_foremans: true) == "Nobody is waiting."
  expect mirror_text(traffic, false) == "You'll pull out as soon as they're past."
}

fn friday_after(driving: Int, holding: Int) -> Traffic {
  var round = Round(:friday)
  for tick in 0..driving + holding { round.step(tick >= driving) }
  round.traffic
}

test "the mirror doesn't say to let go while the far end of a procession has yet to pull out" {
  traffic = friday_after(1502, 20)
  expect traffic.queue.size == 8
  expect mirror_text(traffic, true) == "Commuter is waiting their turn."
}

test "a tractor that others are overtaking isn't shown as ready to go" {
  // The first of them pulls out after 14 ticks, while the truck is still braking.
  traffic = friday_after(1451, each(14, 30, 150))
  expect mirror_text(traffic, true) == "Tractor is waiting their turn."
  expect outlook(traffic)?.is_clear() == false
}

test "a driver who has only just joined is catching up" {
  expect mirror_text(friday_after(0, 0), false) == "Nobody is waiting."
  expect mirror_text(friday_after(0, 1), true) == "Delivery van is catching up."
}

test "the mirror isn't green if the view will have gone by the time that the truck has stopped" {
  (pressed, much_later) = (friday_after(600, 0), friday_after(600, 1200))
  expect much_later.queue[0].number == pressed.queue[0].number
  expect outlook(pressed)?.is_clear() == false
  expect mirror_text(pressed, false) == "Delivery van is about to lose the gap."
}
