// Lemmas about the demand between its rows.
part of demand

// At every instant, the demand is within 2 mW of the straight line between the rows on either side.
pub proof fn wanted_is_between_rows(profile: Profile, rows: [Row], at: Int, done: Int) {
  require profile.follows(rows), 1 <= at < rows.size
  require 0 <= done <= (rows[at].time.minute - rows[at - 1].time.minute) * 60_000

  spec from = rows[at - 1]
  spec to = rows[at]
  claim is_on_line(
    profile.wanted((from.time.minute - rows[0].time.minute) * 60_000 + done),
    from.kw.units * 1000,
    to.kw.units * 1000,
    done,
    (to.time.minute - from.time.minute) * 60_000,
    2,
  )

  spec minutes = to.time.minute - from.time.minute
  spec index = from.time.minute - rows[0].time.minute + done / 60_000
  if done % 60_000 > 0 {
    errors_add_up(
      profile.by_minute[index],
      profile.by_minute[index + 1],
      from.kw.units * 1000,
      to.kw.units * 1000,
      done / 60_000,
      minutes,
      done % 60_000,
    )
  }
}

// Rounding to each minute loses under 1 mW, and rounding within the minute loses under 1 mW more.
proof fn errors_add_up(a: Int, b: Int, from: Int, to: Int, minute: Int, minutes: Int, ms: Int) {
  require is_on_line(a, from, to, minute, minutes, 1),
    is_on_line(b, from, to, minute + 1, minutes, 1)
  require 0 < ms < 60_000, minutes > 0

  spec load = a + (b - a) * ms / 60_000
  claim is_on_line(load, from, to, minute * 60_000 + ms, minutes * 60_000, 2)

  spec a_error = a * minutes - from * (minutes - minute) - to * minute
  spec b_error = b * minutes - from * (minutes - minute - 1) - to * (minute + 1)
  spec lost = load * 60_000 - a * (60_000 - ms) - b * ms

  // The whole error is the sum of these three: the last rounding, and a share of each minute's.
  prove (lost * minutes).abs() < 60_000 * minutes
  prove (a_error * (60_000 - ms)).abs() <= minutes * (60_000 - ms)
  prove (b_error * ms).abs() <= minutes * ms  // This is the next minute's share.
}

// Within one minute, the demand only rises or only falls.
proof fn highest_at_an_end(profile: Profile, from: Int, between: Int, to: Int) {
  require 0 <= from <= between <= to <= (from / 60_000 + 1) * 60_000

  claim profile.wanted(between) <= max(profile.wanted(from), profile.wanted(to))

  spec start = from / 60_000 * 60_000
  spec rise = (profile.by_minute.get(from / 60_000 + 1) else 0)
    - (profile.by_minute.get(from / 60_000) else 0)
  prove rise * (between - start) <= max(rise * (from - start), rise * (to - start))
}
