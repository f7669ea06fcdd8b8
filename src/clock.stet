// Times and lengths. Everything is counted in whole minutes.

pub const minutes_per_day = 24 * 60

// Minutes after midnight.
pub type TimeOfDay = Int where 0 <= it <= minutes_per_day

// A length of time that the manager gives. Nothing takes longer than a day.
pub type Minutes = Int where 0 <= it <= minutes_per_day

// Reads a time such as 9:05 or 18:30.
pub fn parse(text: Str) -> TimeOfDay? {
  (hour_digits, some(minute_digits)) = text.cut(':') else return none
  if hour_digits.size > 2 or minute_digits.size != 2 { return none }
  hour = try hour_digits.parse_digits(10)
  minute = try minute_digits.parse_digits(10)
  if hour > 24 or minute > 59 { return none }
  TimeOfDay.of(Int(hour) * 60 + Int(minute))
}

// A day that runs past midnight goes on to 24:30 and 25:00, as Japanese timetables do.
pub fn format(time: Int) -> Text { "{(time / 60).zero_pad(2)}:{(time % 60).zero_pad(2)}" }

test "a time reads back as it was written" {
  time = each(0..=minutes_per_day)
  expect parse(format(time)) == time
}

test "a malformed time is refused" {
  expect parse(each("", "9", "9:5", "9:60", "24:01", "-1:00", "009:00", ":30", "9:00:00")) is none
}

expect parse("9:05") == 545
expect format(25 * 60 + 5) == "25:05"
