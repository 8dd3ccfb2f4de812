// The player's best finished round on each day.
import json { Json }
import ./week { Day }

pub data Score { honks: Int, seconds_left: Int }
pub Score is Json

pub fn Score.beats(self, other: Score) -> Bool {
  @honks < other.honks or (@honks == other.honks and @seconds_left > other.seconds_left)
}

// The keys are the days' names.
pub type Logbook { scores: Map<Text, Score> = Map() }
pub Logbook is Json

pub fn Logbook.new() -> Logbook { Logbook {} }

pub fn Logbook.best(self, day: Day) -> Score? { @scores.get(day.name) }

pub fn Logbook.stars(self, day: Day) -> Int {
  best = @best(day) else return 0
  day.route().stars_for(best.honks)
}

pub fn Logbook.enter(edit self, day: Day, score: Score) {
  // A noisier round never replaces a quieter one, and the other days are left alone.
  claim @best(day) is some(best)
    and best.honks == min(score.honks, (old @best(day))?.honks else score.honks)
  claim every other: Day { other == day or @best(other) == old @best(other) }

  if @best(day) is some(best) and not score.beats(best) { return }
  @scores[day.name] = score
}
