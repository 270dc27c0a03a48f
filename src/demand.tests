const kw = 1_000_000

test "demand moves in a straight line, and its peak looks five minutes ahead" {
  profile = parse("time,kw\n06:00,10\n06:10,110\n06:11,50")
  expect profile.at(6h) == Demand { now: 10 * kw, peak: 60 * kw }
  expect profile.at(6h + 90s) == Demand { now: 25 * kw, peak: 75 * kw }
  expect profile.at(6h + 9m) == Demand { now: 100 * kw, peak: 110 * kw }
  expect profile.at(6h + 10m + 30s) == Demand { now: 80 * kw, peak: 80 * kw }
  expect profile.at(6h + 11m) == Demand { now: 0, peak: 0 }
}

test "a surge is seen a whole five minutes before it begins" {
  profile = parse("time,kw\n06:00,10\n06:10,10\n06:11,610")
  expect profile.at(6h + 5m).peak == 10 * kw
  expect profile.at(6h + 5m + 59s).peak == 600 * kw
}

// The demand on the straight line between the rows on either side of `time`.
fn plain_demand(rows: [Row], time: Duration) -> F64 {
  at = rows.find_where(row => row.time.since_midnight() > time)
    else return F64(rows[rows.size - 1].kw.units) * 1000.0

  (from, to) = (rows[at - 1], rows[at])
  done = (time - from.time.since_midnight()).float_seconds() / 60.0
  watts_per_minute = F64(to.kw.units - from.kw.units) / F64(to.time.minute - from.time.minute)
  (F64(from.kw.units) + watts_per_minute * done) * 1000.0
}

// A straight line is highest at one of its ends.
fn plain_peak(rows: [Row], from: Duration, to: Duration) -> F64 {
  var peak = max(plain_demand(rows, from), plain_demand(rows, to))
  for row in rows {
    if from <= row.time.since_midnight() <= to { peak = max(peak, F64(row.kw.units) * 1000.0) }
  }

  peak
}

type Gap = Int where 1 <= it <= 12
type FirstMinute = Int where 0 <= it <= 23 * 60

test "any rows give the demand and the peak of a plain version, to within 2 mW" (
  first: FirstMinute,
  legs: [(Kilowatts, Gap); 6],
) {
  var rows = List<Row>(), minute = first
  for (load, gap) in legs {
    rows.push(Row { time: DayTime { minute }, kw: load })
    minute += gap
  }

  profile = Profile(rows)
  var time = first * 1m
  while time < rows[rows.size - 1].time.since_midnight() {
    expect (F64(profile.at(time).now) - plain_demand(rows, time)).abs() <= 2.0
    expect (F64(profile.at(time).peak) - plain_peak(rows, time, time + 5m)).abs() <= 2.0
    time += 7013ms
  }

  expect profile.at(time) == Demand { now: 0, peak: 0 }
}

test "rows have to span some time, in order" {
  expect parse("time,kw\n") fails Problem.too_few_rows
  expect parse("time,kw\n06:00,1") fails Problem.too_few_rows
  expect parse("time,kw\n06:00,1\n06:00,2") fails Problem.out_of_order(DayTime { minute: 360 })
  expect parse("time,kw\n06:00,1\n05:00,2") fails Problem.out_of_order(DayTime { minute: 300 })
  expect parse("time,kw\n06:00,1\n07:00,-2") fails csv.RecordError { line: 3, .. }
}
