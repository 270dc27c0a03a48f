// Times of day, as the input files and the log write them.

pub type Minute = Int where 0 <= it <= 24 * 60
pub data DayTime { minute: Minute }

pub DayTime is Shown {
  fn text(self) -> Text { "{(@minute / 60).zero_pad(2)}:{(@minute % 60).zero_pad(2)}" }
}

pub DayTime is FromText {
  misfit = "must be a time from 00:00 to 24:00"

  fn read(text: Str) -> DayTime? {
    (hour_digits, some(minute_digits)) = text.cut(':') else return none
    hours = try hour_digits.parse_digits(10)
    minutes = try minute_digits.parse_digits(10)
    if hours > 24 or minutes > 59 or minute_digits.size != 2 { return none }
    DayTime { minute: try Minute.of(hours * 60 + minutes) }
  }
}

pub fn DayTime.since_midnight(self) -> Duration { @minute * 1m }

// A finer time, which is written to the millisecond. In the log it may be past 24:00.
pub data Instant { since_midnight: Duration }

pub Instant is Shown {
  fn text(self) -> Text {
    seconds = @since_midnight.seconds()
    parts = [seconds / 3600, seconds / 60 % 60, seconds % 60].map(part => part.zero_pad(2))
    "{parts.join(":")}.{(@since_midnight.ms() % 1000).zero_pad(3)}"
  }
}

pub Instant is FromText {
  misfit = "must be HH:MM or HH:MM:SS, with up to three decimals of a second"

  fn read(text: Str) -> Instant? {
    if DayTime.read(text) is some(time) { return Instant { since_midnight: time.since_midnight() } }
    (minute, some(seconds)) = text.cut_last(':') else return none
    Instant {
      since_midnight: (try DayTime.read(minute)).since_midnight() + (try read_seconds(seconds)),
    }
  }
}

fn read_seconds(text: Str) -> Duration? {
  (whole, fraction) = text.cut('.')
  decimals = fraction else "0"
  if whole.size != 2 or not (1 <= decimals.size <= 3) { return none }
  ms = try "{whole}{decimals.pad_end(3, '0')}".parse_digits(10)
  if ms < 60_000 { ms * 1ms } else { none }
}

expect DayTime.read("6:05") == DayTime { minute: 365 }

test "a time reads back as it's shown" (time: DayTime) { expect DayTime.read("{time}") == time }

test "badly formed text isn't read as a time" {
  expect DayTime.read(each("", "6", "6:5", "06:60", "24:01", "-1:00", "06:00:00")) is none
}

expect Instant.read("6:05") == Instant { since_midnight: 6h + 5m }
expect Instant.read("06:05:07") == Instant { since_midnight: 6h + 5m + 7s }
expect Instant.read("06:05:07.62") == Instant { since_midnight: 6h + 5m + 7620ms }

test "an instant reads back as it's shown" (time: DayTime, ms: u16) {
  instant = Instant { since_midnight: time.since_midnight() + Int(ms) % 60_000 * 1ms }
  expect Instant.read("{instant}") == instant
}

test "badly formed text isn't read as an instant" {
  tail = each(":", ".5", ":7", ":60", ":07.", ":07.0001", ":.5", ":+7", ":07.-1", ":07:00")
  expect Instant.read("06:05{tail}") is none
}
