import ./round { Round }
import ./units { second }
import ./week { Day }

// Presses the button at each of these meters, and holds it for as long as that helps anyone.
fn play_with_stops(day: Day, stops: [Int]) -> Round {
  var round = Round(day)
  for stop in stops { stop_at(edit round, stop) }
  while round.outcome() is none { round.step(false) }
  round
}

fn stop_at(edit round: Round, meters: Int) {
  while round.outcome() is none and round.traffic.truck.nose < meters * meter { round.step(false) }
  while round.outcome() is none
      and (not round.traffic.truck.is_parked() or should_yield(round.traffic)) {
    round.step(true)
  }
}

table good_stops(day: Day) -> List<Int> {
  :monday    => [149, 300, 459]
  :tuesday   => [229, 364, 475]
  :wednesday => [109, 308, 467]
  :thursday  => [205, 324, 459, 514]
  :friday    => [149, 276, 411, 522]
}

test "three stars can be won on every day, with a few seconds to spare" {
  day = each(Day.all)
  round = play_with_stops(day, good_stops(day))
  expect round.stars() == 3 and round.seconds_left() >= 5
}

test "stopping in a bend costs time and gets nobody past" {
  var round = Round(:monday)
  stop_at(edit round, 100)
  before = round.seconds_left()
  for _ in 0..10 * second { round.step(true) }
  expect round.seconds_left() == before - 10
  expect round.traffic.joined == 2 and round.traffic.following() == 2
}
