// What a round has earned.
part of round

fn is_honk(event: Event) -> Bool { event.what is :honked(_) }

pub fn Round.honks(self) -> Int { @events.count(is_honk) }

pub fn Round.honks_by(self, number: Int) -> Int {
  @events.count(event => event.what is :honked(car) and car.number == number)
}

pub fn Round.stars(self) -> Stars {
  // No amount of courtesy makes up for an unfinished round, and no honking spoils a finished one.
  claim (result > 0) == (@outcome() == :on_time)

  if @outcome() == :on_time { @route.limits.stars_for(@honks()) } else { 0 }
}

// What goes in the logbook.
pub fn Round.score(self) -> Score? {
  claim (result is not none) == (@outcome() == :on_time)
  claim if result is some(score) { score.honks == @honks() and score.is_possible_on(@shift) }

  if @outcome() != :on_time { return none }
  Score { honks: @honks(), seconds_left: @seconds_left() }
}
