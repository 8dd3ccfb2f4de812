import ./week { Day }

pub fn lanes_up_to(last: LaneNumber) -> List<LaneNumber> {
  List.filled_by(last, index => index + 1)
}

test "the first ten lanes have every kind of trouble, and some mix them" {
  troubles = lanes_up_to(10).map(number => brief_for(number).troubles)
  expect Trouble.all.all(trouble => troubles.any(list => list.has(trouble)))
  expect troubles.any(list => list.size > 1)
}

test "every lane has a place name of its own, and something hard about it" {
  expect Set.of(lanes_up_to(999).map(place_of) + Day.all.map(day => "{day.place}")).size == 1004
  expect lanes_up_to(999).all(number => 1 <= brief_for(number).troubles.size <= 3)
}

test "the card lists a lane's troubles in a sentence" {
  expect brief_for(3).blurb() == "Expect fog."
  expect Brief { ..brief_for(3), troubles: [:tractors, :fog, :wedding] }.blurb()
    == "Expect several tractors, fog and a wedding party."
}

test "only a whole number from 1 to 999 is a lane" {
  expect ["1", "999", " 37 ", "007"].map(parse_lane) == [1, 999, 37, 7]
  expect parse_lane(each("0", "1000", "-3", "2.5", "abc", "", "1e2", "3 7", "9".repeat(30))) is none
}
