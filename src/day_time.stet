// A time of day as the input files write it, from 00:00 to 24:00.

pub type Minute = Int where 0 <= it <= 24 * 60
pub data DayTime { minute: Minute }

pub DayTime is Shown {
  fn text(self) -> Text { "{(@minute / 60).zero_pad(2)}:{(@minute % 60).zero_pad(2)}" }
}

pub DayTime is FromText {
  misfit = "must be a time from 00:00 to 24:00"

  fn read(text: Str) -> DayTime? {
    (hour_digits, some(minute_digits)) = text.cut(':') else return none
    hours = try hour_digits.parse_digits(10)
    minutes = try minute_digits.parse_digits(10)
    if hours > 24 or minutes > 59 or minute_digits.size != 2 { return none }
    DayTime { minute: try Minute.of(hours * 60 + minutes) }
  }
}

pub fn DayTime.since_midnight(self) -> Duration { @minute * 1m }

expect DayTime.read("6:05") == DayTime { minute: 365 }

test "a time reads back as it's shown" (time: DayTime) { expect DayTime.read("{time}") == time }

test "other text isn't a time" {
  expect DayTime.read(each("", "6", "6:5", "06:60", "24:01", "-1:00", "06:00:00")) is none
}
