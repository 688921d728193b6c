// The part of each day in which a study takes fish, in the station's time.
import ./plan { Quota }

// The minutes since midnight that have gone by in full.
pub type Minute = Int where 0 <= it < 24 * 60

// A time from 00:00 to 24:00.
pub data ClockTime { minutes: Int where 0 <= it <= 24 * 60 }

pub ClockTime is Shown {
  fn text(self) -> Text {
    "{(@minutes / 60).zero_pad(2)}:{(@minutes % 60).zero_pad(2)}"
  }
}

pub ClockTime is FromText {
  misfit = "must be HH:MM, and hours go from 00:00 to 24:00"

  fn read(text: Str) -> ClockTime? {
    if text.size != 5 or text[2] != ':' { return none }
    (hour, minute) = (try text.bytes[..2].parse_digits(10), try text.bytes[3..].parse_digits(10))
    if hour > 24 or minute > 59 or (hour == 24 and minute > 0) { return none }
    ClockTime { minutes: 60 * hour + minute }
  }
}

// They include `from`, and not `until`.
pub data Hours { from: ClockTime, until: ClockTime }
  where from.minutes < until.minutes, "in hours, from must be earlier than until"

// How much of a day's share a study may have had by this minute. It's 0 outside the hours.
pub fn Hours.released(self, share: Quota, minute: Minute) -> Quota {
  spec is_within = @from.minutes <= minute < @until.minutes
  spec width = @until.minutes - @from.minutes
  claim if is_within {
    (result - 1) * width < share * (minute - @from.minutes + 1) <= result * width
  } else {
    result == 0
  }

  // No more than the share is ever released, no study waits for its first fish, and the rounding
  // leaves none behind at the end.
  claim result <= share
  claim if is_within and share > 0 { result > 0 }
  claim if minute == @until.minutes - 1 { result == share }

  if minute < @from.minutes or minute >= @until.minutes { return 0 }
  (share * (minute - @from.minutes + 1)).ceil_div(@until.minutes - @from.minutes)
}
