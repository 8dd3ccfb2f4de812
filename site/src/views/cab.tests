import ../rules/fixtures { long_straight, parked_with, stopped_after }
import ../rules/oncoming { Oncoming }
import ../rules/shift { Shift }

const friday = Shift.weekday(:friday)

test "the mirror says why a driver is waiting" {
  (visibility, oncoming, words): (Int, List<Oncoming>, Str) = each(
    (55, [], "Commuter sees 55 m and wants 56 m."),
    (56, [], "Commuter sees 56 m and wants 56 m."),
    (90, [Oncoming { start: 280 * meter }], "Commuter sees a car coming."),
  )
  traffic = parked_with([:commuter], long_straight(visibility), nose: 100_500, oncoming: oncoming)
  expect mirror_text(traffic, true) == words
}

test "the mirror says when to let go, and why the truck hasn't moved" {
  var traffic = parked_with([:commuter], long_straight(90), nose: 100_500)
  traffic.start_pass(true)
  expect mirror_text(traffic, true) == "Nobody is waiting, so let go."
  expect mirror_text(traffic, true, is_foremans: true) == "Nobody is waiting."
  expect mirror_text(traffic, false) == "You'll pull out as soon as they're past."
}

test "the mirror doesn't say to let go while the far end of a procession has yet to pull out" {
  traffic = stopped_after(friday, 1502, holding: 20).traffic
  expect traffic.queue.size == 8
  expect mirror_text(traffic, true) == "Commuter is waiting their turn."
}

test "a tractor that others are overtaking isn't shown as ready to go" {
  // The first of them pulls out after 14 ticks, while the truck is still braking.
  traffic = stopped_after(friday, 1451, holding: each(14, 30, 150)).traffic
  expect mirror_text(traffic, true) == "Tractor is waiting their turn."
  expect outlook(traffic)?.is_clear() == false
}

test "the mirror says that a driver who has only just joined is catching up" {
  expect mirror_text(stopped_after(friday, 0, holding: 0).traffic, false) == "Nobody is waiting."
  expect mirror_text(stopped_after(friday, 0, holding: 1).traffic, true)
    == "Delivery van is catching up."
}

test "the mirror isn't green if the view will have gone by the time that the truck has stopped" {
  pressed = stopped_after(friday, 600, holding: 0).traffic
  much_later = stopped_after(friday, 600, holding: 1200).traffic
  expect much_later.queue[0].number == pressed.queue[0].number
  expect outlook(pressed)?.is_clear() == false
  expect mirror_text(pressed, false) == "Delivery van is about to lose the gap."
}
