test "every time from 00:00 to 24:00 is read as it's written, and no other" {
  for hour in 0..100 {
    for minute in 0..100 {
      text = "{hour.zero_pad(2)}:{minute.zero_pad(2)}"
      if (hour < 24 and minute < 60) or text == "24:00" {
        expect ClockTime.read(text) is some(read)
          and read.minutes == 60 * hour + minute
          and "{read}" == text
      } else {
        expect ClockTime.read(text) is none
      }
    }
  }
}

expect ClockTime.read(
  each("", "8:00", "08:0", "008:00", "08:00:00", "08.00", "+8:00", "08:-1", " 8:00", "é:00")
) is none
