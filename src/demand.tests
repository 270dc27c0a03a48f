const kw = 1_000_000

test "demand moves in a straight line, and its peak looks five minutes ahead" {
  profile = parse("time,kw\n06:00,10\n06:10,110\n06:11,50")
  expect profile.at(6h) == Demand { now: 10 * kw, peak: 60 * kw }
  expect profile.at(6h + 90s) == Demand { now: 25 * kw, peak: 70 * kw }
  expect profile.at(6h + 9m) == Demand { now: 100 * kw, peak: 110 * kw }
  expect profile.at(6h + 10m + 30s) == Demand { now: 80 * kw, peak: 80 * kw }
  expect profile.at(6h + 11m) == Demand { now: 0, peak: 0 }
}

test "rows have to span some time, in order" {
  expect parse("time,kw\n") fails Problem.too_few_rows
  expect parse("time,kw\n06:00,1") fails Problem.too_few_rows
  expect parse("time,kw\n06:00,1\n06:00,2") fails Problem.out_of_order(DayTime { minute: 360 })
  expect parse("time,kw\n06:00,1\n05:00,2") fails Problem.out_of_order(DayTime { minute: 300 })
  expect parse("time,kw\n06:00,1\n07:00,-2") fails csv.RecordError { line: 3, .. }
}
