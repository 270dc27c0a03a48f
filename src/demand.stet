// Reads a day's demand, which moves in a straight line from each row to the next.
part proofs/demand

import csv
import ./columns
import ./day_time { DayTime }
import ./wiring { Demand, Load }

// This leaves time to start a machine, give up on it, and join another in its place.
const minutes_ahead = 5

pub type Kilowatts = Decimal(3) where 0 <= it <= 1_000_000
pub data Row { time: DayTime, kw: Kilowatts }

pub Row is csv.Csv

pub type Problem = too_few_rows | out_of_order(DayTime)

pub Problem is Shown {
  fn text(self) -> Text {
    match self {
      :too_few_rows => "the demand needs a row for its start and one for its end"
      :out_of_order(time) => "{time} isn't later than the row before it"
    }
  }
}

// `by_minute` has the demand at each whole minute from `start` to `end`, including both.
pub type Profile { pub readonly start: Duration, pub readonly end: Duration, by_minute: List<Load> }
  claim 0s <= @start < @end <= 24h
  claim (@end - @start).micros() == (@by_minute.size - 1) * 60_000_000

// `load` is `done` parts in `whole` of the way from `from` to `to`, give or take `error`.
pub spec fn is_on_line(load: Int, from: Int, to: Int, done: Int, whole: Int, error: Int) -> Bool {
  (load * whole - from * (whole - done) - to * done).abs() < error * whole
}

// Each minute from one row to the next is on the line between them, to the milliwatt.
spec fn has_leg(by_minute: [Load], first: Int, from: Row, to: Row) -> Bool {
  first <= from.time.minute < to.time.minute < first + by_minute.size
    and every minute in from.time.minute..=to.time.minute {
      is_on_line(
        by_minute[minute - first],
        from.kw.units * 1000,
        to.kw.units * 1000,
        minute - from.time.minute,
        to.time.minute - from.time.minute,
        1,
      )
    }
}

pub spec fn Profile.follows(self, rows: [Row]) -> Bool {
  rows.size >= 2
    and @start.micros() == rows[0].time.minute * 60_000_000
    and @end.micros() == rows[rows.size - 1].time.minute * 60_000_000
    and every at in 1..rows.size {
      has_leg(@by_minute, rows[0].time.minute, rows[at - 1], rows[at])
    }
}

// The demand `ms` after the first row, up to and including the last.
pub spec fn Profile.wanted(self, ms: Int) -> Int {
  from = @by_minute.get(ms / 60_000) else 0
  to = @by_minute.get(ms / 60_000 + 1) else 0
  from + (to - from) * (ms % 60_000) / 60_000
}

pub fn Profile.new(rows: [Row]) -> Profile {
  claim succeeds
    == (rows.size >= 2
      and every at in 1..rows.size { rows[at - 1].time.minute < rows[at].time.minute })
  claim if succeeds { result.follows(rows) }

  if rows.size < 2 { fail Problem.too_few_rows }
  var by_minute: List<Load> = [rows[0].load()]
  for at in 1..rows.size {
    invariant by_minute.size == rows[at - 1].time.minute - rows[0].time.minute + 1
    invariant by_minute[by_minute.size - 1] == rows[at - 1].load()
    invariant every done in 1..at {
      has_leg(by_minute, rows[0].time.minute, rows[done - 1], rows[done])
    }

    (from, to) = (rows[at - 1], rows[at])
    minutes = to.time.minute - from.time.minute
    if minutes <= 0 { fail Problem.out_of_order(to.time) }
    for minute in 1..=minutes {
      by_minute.push(part_way(from.load(), to.load(), minute, minutes))
    }
  }

  start = rows[0].time.since_midnight()
  Profile { start, end: rows[rows.size - 1].time.since_midnight(), by_minute }
}

pub fn parse(text: Str) -> Profile { Profile(columns.decode<Row>(text)) }

// Nothing is wanted after the last row.
pub fn Profile.at(self, time: Duration) -> Demand {
  require time >= @start

  spec since = (time - @start).ms()
  spec until = min(since + 300_000, (@end - @start).ms())
  claim if time >= @end { result.peak == 0 } else { result.now == @wanted(since) }

  // The peak is the most that's wanted at any instant of the next five minutes.
  claim if time < @end {
    (every later in since..=until { @wanted(later) <= result.peak })
      and any later in since..=until { @wanted(later) == result.peak }
  }

  if time >= @end { return Demand { now: 0, peak: 0 } }
  ms = (time - @start).ms()
  now = @load_after(ms)

  // The peak is at one end of the time ahead, or at a whole minute in between.
  horizon = min(ms + minutes_ahead * 60_000, (@end - @start).ms())
  var peak = max(now, @load_after(horizon))
  spec var peak_at = if peak == now { ms } else { horizon }
  for minute in ms / 60_000 + 1..horizon / 60_000 + 1 {
    invariant ms <= peak_at <= horizon and @wanted(peak_at) == peak
    invariant peak >= now and peak >= @wanted(horizon)
    invariant every done in ms / 60_000 + 1..minute { @by_minute[done] <= peak }

    spec peak_at = if @by_minute[minute] > peak { minute * 60_000 } else { peak_at }
    peak = max(peak, @by_minute[minute])
  }

  prove every later in ms..=horizon { @wanted(later) <= peak } by {
    highest_at_an_end(
      self,
      max(ms, later / 60_000 * 60_000),
      later,
      min(horizon, (later / 60_000 + 1) * 60_000),
    )
  }

  Demand { now, peak }
}

fn Profile.load_after(self, ms: Int) -> Load {
  require 0 <= ms <= (@by_minute.size - 1) * 60_000

  claim result == @wanted(ms)

  (minute, rest) = (ms / 60_000, ms % 60_000)
  if rest == 0 { return @by_minute[minute] }
  part_way(@by_minute[minute], @by_minute[minute + 1], rest, 60_000)
}

fn Row.load(self) -> Load { @kw.units * 1000 }

fn part_way(from: Load, to: Load, done: Int, whole: Int) -> Load {
  from + (to - from) * done / whole
}
