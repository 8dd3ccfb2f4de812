// Spare, and the proof that it tells the truth. homeward.stet works out the drive behind it.
part of round

// The seconds to spare that the report will give if the button is never held again, or none if
// the depot will have closed.
pub fn Round.spare(self) -> Int? {
  claim if @outcome() is not none { result == @score()?.seconds_left }

  ticks = try @way_home().ticks_to_spare(@route.bins, @finish_line())
  ticks.ceil_div(second)
}

// All that decides when the truck will reach the depot, if the button stays up.
fn Round.way_home(self) -> WayHome {
  WayHome {
    truck: @traffic.truck,
    emptied: @bins_collected,
    waiting: @traffic.ticks_held(),
    ticks_left: @ticks_left(),
  }
}

// Spare doesn't change while the button is up, so it's the figure that the round will end with.
// Nothing calls this, since it's only here to be proved.
pub fn spare_holds_steady(take round: Round) -> Bool {
  claim result

  before = round.spare()
  round.step(false)
  round.spare() == before
}
