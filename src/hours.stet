// The part of each day in which a study takes fish, in the station's time.

// The minutes since midnight that have gone by in full.
pub type Minute = Int where 0 <= it < 24 * 60

// A time from 00:00 to 24:00.
pub data ClockTime { minutes: Int where 0 <= it <= 24 * 60 }

pub ClockTime is Shown {
  fn text(self) -> Text {
    "{(@minutes / 60).zero_pad(2)}:{(@minutes % 60).zero_pad(2)}"
  }
}

pub ClockTime is FromText {
  misfit = "must be HH:MM, and hours go from 00:00 to 24:00"

  fn read(text: Str) -> ClockTime? {
    if text.size != 5 or text[2] != ':' { return none }
    (hour, minute) = (try text.bytes[..2].parse_digits(10), try text.bytes[3..].parse_digits(10))
    if hour > 24 or minute > 59 or (hour == 24 and minute > 0) { return none }
    ClockTime { minutes: 60 * hour + minute }
  }
}

// They include `from`, and not `until`.
pub data Hours { from: ClockTime, until: ClockTime }
  where from.minutes < until.minutes, "in hours, from must be earlier than until"
