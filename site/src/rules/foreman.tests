import ./week { Day }

// Copies the foreman by hand, from nothing but the ticks at which he changes the button.
pub fn expect_winning_plan(round: Round) {
  plan = plan_for(round) else panic("the foreman has no plan")
  changes = plan.stops.flat_map(stop => [stop.press, stop.release])
  for later in 1..changes.size { expect changes[later] - changes[later - 1] >= 10 }

  var copied = copy round, is_holding = false
  while copied.outcome() is none {
    if changes.has(copied.traffic.now) { is_holding = not is_holding }
    copied.step(is_holding)
  }

  expect copied.stars() == 3 and copied.ticks_left() >= 40
  expect copied.events == plan.play(round).events and copied.score() == plan.play(round).score()
}

test "a player who copies the foreman gets three stars on every day" {
  expect_winning_plan(Round(each(Day.all)))
}

test "the foreman has no plan for a round that's already too noisy, or too late" {
  is_holding = each(false, true)
  var round = Round(:monday)
  for _ in 0..45 * second { round.step(is_holding) }
  expect plan_for(round) is none
}
