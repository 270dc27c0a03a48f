const ten_percent = 100_000_000

// From 45 Hz in millihertz to 15,000 V in millivolts.
type Own = u32 where 45_000 <= it <= 15_000_000

test "any moves add up exactly, and pass just while their sum is within the stop" (
  own: Own,
  amounts: List<i32>,
) {
  var trim: Trim = 0, sum = 0
  for drawn in amounts {
    amount = Int(drawn) % (own / 5)
    next = moved(trim, own, amount, ten_percent)
    expect (next is not none) == ((sum + amount).abs() * 10 <= own)
    if next is some(accepted) { (trim, sum) = (accepted, sum + amount) }
    expect offset(trim, own) == sum
  }

  stop = each(1, -1) * (Int(own) / 10)
  expect moved(trim, own, stop - sum, ten_percent) is not none
  expect moved(trim, own, stop - sum + stop.sign(), ten_percent) is none
}

test "a move from wherever the controller left a trim is as long as asked" (own: Own, start: i32) {
  trim = Trim(Int(start) % (ten_percent / 2))
  next = moved(trim, own, 1234, ten_percent) else panic("it's well within the stop")
  expect (next - trim - 1_234_000_000_000 / Int(own)).abs() <= 2
}

test "a move from the stop can be undone" (own: Own, drawn: u32) {
  sign = each(1, -1)
  amount = sign * (Int(drawn) % (own / 10))
  next = moved(sign * ten_percent, own, -amount, ten_percent) else panic("it's toward the middle")
  expect moved(next, own, amount, ten_percent) == sign * ten_percent
}

test "no amount is too large to refuse" {
  expect moved(0, 50_000, each(Int.min_value(), Int.max_value()), ten_percent) is none
}
