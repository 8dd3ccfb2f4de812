// The player's best finished round on each day.
import json { Json }
import ./week { Day }

pub data Score { honks: Int, seconds_left: Int }
pub Score is Json

pub fn Score.beats(self, other: Score) -> Bool {
  @honks < other.honks or (@honks == other.honks and @seconds_left > other.seconds_left)
}

pub fn Score.is_possible_on(self, day: Day) -> Bool {
  @honks >= 0 and 0 <= @seconds_left <= day.route().limits.seconds
}

// The keys are the days' names.
pub type Logbook { scores: Map<Text, Score> = Map() }
pub Logbook is Json

pub fn Logbook.new() -> Logbook { Logbook {} }

// A damaged entry can stop the whole text from being JSON, so the others are then read one by one.
// This is none if there's nothing to rescue.
pub fn read_logbook(text: Str) -> Logbook? {
  if json.try_decode<Logbook>(text) is some(whole) { return whole }

  var scores = Map<Text, Score>()
  pieces = text.split('}').list()
  for piece in pieces[..pieces.size - 1] {
    (key, score) = last_entry(piece) else continue
    _ = scores.get_or_insert(key, score)
  }

  if scores.is_empty() { none } else { Logbook { scores } }
}

// Reads a piece that ends as `"monday":{"honks":2,"seconds_left":9` does.
fn last_entry(piece: Str) -> (Text, Score)? {
  (before, some(fields)) = piece.cut_last('{') else return none
  (_, key) = before.cut_last('"').0.cut_last('"')
  (try key, try json.try_decode<Score>(`{` + fields + `}`))
}

// A saved figure may have been damaged, and still be a number.
pub fn Logbook.best(self, day: Day) -> Score? {
  claim if result is some(best) { best.honks >= 0 and best.is_possible_on(day) }

  score = try @scores.get(day.name)
  if score.is_possible_on(day) { score } else { none }
}

pub fn Logbook.stars(self, day: Day) -> Int {
  best = @best(day) else return 0
  day.route().limits.stars_for(best.honks)
}

pub fn Logbook.enter(edit self, day: Day, score: Score) {
  proved require score.is_possible_on(day)

  // A noisier round never replaces a quieter one, and the other days are left alone.
  claim @best(day) is some(best)
    and best.honks == min(score.honks, (old @best(day))?.honks else score.honks)
  claim every other: Day { other == day or @best(other) == old @best(other) }

  // Time breaks a tie.
  claim @best(day) == score or @best(day) == old @best(day)
  claim if old @best(day) is some(earlier) and earlier.honks == score.honks {
    @best(day)?.seconds_left == max(earlier.seconds_left, score.seconds_left)
  }

  if @best(day) is some(best) and not score.beats(best) { return }
  @scores[day.name] = score
}
