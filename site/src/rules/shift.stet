// Anything that the player can choose to drive.
import ./route { Limits }
import ./week { Day }
import ./weekend { LaneNumber, brief_for, place_of }

pub type Shift = weekday(Day) | weekend(LaneNumber)

pub fn Shift.lane_number(self) -> LaneNumber? {
  if self is :weekend(number) { number } else { none }
}

pub fn Shift.label(self) -> Text {
  match self {
    :weekday(day) => day.label
    :weekend(number) => "Lane {number}"
  }
}

pub fn Shift.place(self) -> Text {
  match self {
    :weekday(day) => day.place
    :weekend(number) => place_of(number)
  }
}

pub fn Shift.blurb(self) -> Text {
  match self {
    :weekday(day) => day.blurb
    :weekend(number) => brief_for(number).blurb()
  }
}

pub fn Shift.limits(self) -> Limits {
  match self {
    :weekday(day) => day.route().limits
    :weekend(number) => brief_for(number).limits
  }
}
