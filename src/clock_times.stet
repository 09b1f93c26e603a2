// Times of day, to the minute. A job fits within one day, so they never wrap around.
import ./units { Count }

const minutes_in_day = 24 * 60

pub type MinuteOfDay = Int where 0 <= it < minutes_in_day

pub data ClockTime { since_midnight: MinuteOfDay }

pub ClockTime is Ordered

pub ClockTime is Shown {
  fn text(self) -> Text {
    "{(@since_midnight / 60).zero_pad(2)}:{(@since_midnight % 60).zero_pad(2)}"
  }
}

pub ClockTime is FromText {
  misfit = "must be a time as HH:MM, from 00:00 to 23:59"

  fn read(text: Str) -> ClockTime? {
    (hh, some(mm)) = text.cut(':') else return none
    if hh.size != 2 or mm.size != 2 { return none }
    hour = try hh.parse_digits(10)
    minute = try mm.parse_digits(10)
    if hour < 24 and minute < 60 { ClockTime(hour, minute) } else { none }
  }
}

pub fn ClockTime.new(hour: Int, minute: Int) -> ClockTime {
  require 0 <= hour < 24, 0 <= minute < 60

  ClockTime { since_midnight: hour * 60 + minute }
}

// Returns none if that's after 23:59.
pub fn ClockTime.plus(self, minutes: Count) -> ClockTime? {
  if minutes >= minutes_in_day - @since_midnight { return none }
  ClockTime { since_midnight: @since_midnight + minutes }
}

// Returns none if that's before 00:00.
pub fn ClockTime.minus(self, minutes: Count) -> ClockTime? {
  if minutes > @since_midnight { return none }
  ClockTime { since_midnight: @since_midnight - minutes }
}

// The earlier of the times that are given.
pub fn earlier_of(a: ClockTime?, b: ClockTime?) -> ClockTime? {
  if a is some(first) and b is some(second) { min(first, second) } else { a else b }
}

// The later of the times that are given.
pub fn later_of(a: ClockTime?, b: ClockTime?) -> ClockTime? {
  if a is some(first) and b is some(second) { max(first, second) } else { a else b }
}
