// The time in a rehearsal, which is simulated.

pub type Day = Int where it >= 1
pub type Hour = Int where 0 <= it <= 23
pub type Minute = Int where 0 <= it <= 59
pub data Time { day: Day, hour: Hour, minute: Minute }

pub Time is Ordered

pub Time is Shown {
  fn text(self) -> Text { "day {@day} {@hour.zero_pad(2)}:{@minute.zero_pad(2)}" }
}

// The days go as high as an Int does, so this may not fit in one.
pub fn Time.minutes_until(self, later: Time) -> i128 {
  claim never panics

  hours = i128(later.day - @day) * 24 + later.hour - @hour
  hours * 60 + later.minute - @minute
}

// Reads a time of day, such as 06:30 or 6:30.
pub fn Time.parse(day: Day, text: Str) -> Time? {
  (hours, some(minutes)) = text.cut(':') else return none
  if hours.size > 2 or minutes.size != 2 { return none }
  hour = try Hour.of(try hours.parse_digits(10))
  minute = try Minute.of(try minutes.parse_digits(10))
  Time { day, hour, minute }
}
