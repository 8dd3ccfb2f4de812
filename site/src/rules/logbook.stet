// The player's best finished round on each day and each weekend lane.
import json { Json }
import ./shift { Shift }
import ./weekend { LaneNumber, last_lane }

pub data Score { honks: Int, seconds_left: Int }
pub Score is Json

pub fn Score.beats(self, other: Score) -> Bool {
  @honks < other.honks or (@honks == other.honks and @seconds_left > other.seconds_left)
}

pub fn Score.is_possible_on(self, shift: Shift) -> Bool {
  @honks >= 0 and 0 <= @seconds_left <= shift.limits().seconds
}

pub type Logbook { scores: Map<Text, Score> = Map() }
pub Logbook is Json

fn key_of(shift: Shift) -> Text {
  match shift {
    :weekday(day) => day.name
    :weekend(number) => "lane-{number}"
  }
}

pub fn Logbook.new() -> Logbook { Logbook {} }

// A damaged entry can stop the whole text from being JSON, so the others are then read one by one.
// This is none if there's nothing to rescue.
pub fn read_logbook(text: Str) -> Logbook? {
  if json.try_decode<Logbook>(text) is some(whole) { return whole }

  var scores = Map<Text, Score>()
  pieces = text.split('}').list()
  for piece in pieces[..pieces.size - 1] {
    (key, score) = last_entry(piece) else continue
    _ = scores.get_or_insert(key, score)
  }

  if scores.is_empty() { none } else { Logbook { scores } }
}

// Reads a piece that ends as `"monday":{"honks":2,"seconds_left":9` does.
fn last_entry(piece: Str) -> (Text, Score)? {
  (before, some(fields)) = piece.cut_last('{') else return none
  (_, key) = before.cut_last('"').0.cut_last('"')
  (try key, try json.try_decode<Score>(`{` + fields + `}`))
}

// A saved figure may have been damaged, and still be a number.
pub fn Logbook.best(self, shift: Shift) -> Score? {
  claim if result is some(best) { best.honks >= 0 and best.is_possible_on(shift) }

  score = try @scores.get(key_of(shift))
  if score.is_possible_on(shift) { score } else { none }
}

pub fn Logbook.stars(self, shift: Shift) -> Int {
  claim (result > 0) == (@best(shift) is not none)

  best = @best(shift) else return 0
  shift.limits().stars_for(best.honks)
}

// The lane that Weekend offers.
pub fn Logbook.next_lane(self) -> LaneNumber {
  claim every number: LaneNumber {
    if @stars(:weekend(number)) == 0 { result <= number and @stars(:weekend(result)) == 0 }
  }

  claim result == 1 or @stars(:weekend(result)) == 0

  for number in 1..=last_lane {
    if @stars(:weekend(number)) == 0 { return number }
  }

  1
}

// Where a starred report leads.
pub fn Logbook.shift_after(self, shift: Shift) -> Shift? {
  match shift {
    :weekday(day) => if day.next() is some(next) { :weekday(next) } else { :weekend(@next_lane()) }
    :weekend(number) => :weekend(try LaneNumber.of(number + 1))
  }
}

pub fn Logbook.enter(edit self, shift: Shift, score: Score) {
  proved require score.is_possible_on(shift)

  // A noisier round never replaces a quieter one, and the other bests are left alone.
  claim @best(shift) is some(best)
    and best.honks == min(score.honks, (old @best(shift))?.honks else score.honks)
  claim every other: Shift { other == shift or @best(other) == old @best(other) }

  // Time breaks a tie.
  claim @best(shift) == score or @best(shift) == old @best(shift)
  claim if old @best(shift) is some(earlier) and earlier.honks == score.honks {
    @best(shift)?.seconds_left == max(earlier.seconds_left, score.seconds_left)
  }

  if @best(shift) is some(best) and not score.beats(best) { return }
  @scores[key_of(shift)] = score
}
