// Reads a day's demand, which moves in a straight line from each row to the next.
import csv
import ./day_time { DayTime }
import ./wiring { Demand, Load }

// This leaves time to start a machine, give up on it, and join another in its place.
const minutes_ahead = 5

pub type Kilowatts = Decimal(3) where 0 <= it <= 1_000_000
pub data Row { time: DayTime, kw: Kilowatts }

pub Row is csv.Csv

pub type Problem = too_few_rows | out_of_order(DayTime)

pub Problem is Shown {
  fn text(self) -> Text {
    match self {
      :too_few_rows => "the demand needs a row for its start and one for its end"
      :out_of_order(time) => "{time} isn't later than the row before it"
    }
  }
}

// `by_minute` has the demand at each whole minute from `start` to `end`, including both.
pub type Profile { pub readonly start: Duration, pub readonly end: Duration, by_minute: List<Load> }

pub fn Profile.new(rows: [Row]) -> Profile {
  if rows.size < 2 { fail Problem.too_few_rows }
  var by_minute: List<Load> = [rows[0].load()]
  for at in 1..rows.size {
    (from, to) = (rows[at - 1], rows[at])
    minutes = to.time.minute - from.time.minute
    if minutes <= 0 { fail Problem.out_of_order(to.time) }
    for minute in 1..=minutes {
      by_minute.push(part_way(from.load(), to.load(), minute, minutes))
    }
  }

  start = rows[0].time.since_midnight()
  Profile { start, end: rows[rows.size - 1].time.since_midnight(), by_minute }
}

pub fn parse(text: Str) -> Profile {
  Profile(csv.decode<Row>(text, ',', csv.RecordOptions { trim_cells: true }))
}

// Nothing is wanted after the last row.
pub fn Profile.at(self, time: Duration) -> Demand {
  require time >= @start

  if time >= @end { return Demand { now: 0, peak: 0 } }
  ms = (time - @start).ms()
  now = @load_after(ms)

  // The peak is at one end of the time ahead, or at a whole minute in between.
  horizon = min(ms + minutes_ahead * 60_000, (@end - @start).ms())
  var peak = max(now, @load_after(horizon))
  for minute in ms / 60_000 + 1..horizon / 60_000 + 1 { peak = max(peak, @by_minute[minute]) }
  Demand { now, peak }
}

fn Profile.load_after(self, ms: Int) -> Load {
  (minute, rest) = (ms / 60_000, ms % 60_000)
  if rest == 0 { return @by_minute[minute] }
  part_way(@by_minute[minute], @by_minute[minute + 1], rest, 60_000)
}

fn Row.load(self) -> Load { @kw.units * 1000 }

fn part_way(from: Load, to: Load, done: Int, whole: Int) -> Load {
  from + (to - from) * done / whole
}
