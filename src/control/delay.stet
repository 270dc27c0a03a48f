// Learns how long a breaker takes to close.
import ../wiring { Micros }

// The controller can join a machine whose breaker takes any time in this range.
pub const shortest_ms = 20
pub const longest_ms = 500

// The breaker is believed to take `expected`, give or take `doubt`.
pub data Delay { expected: Micros, doubt: Micros, is_learned: Bool }

// A breaker that has never been timed could be anywhere in the range, or scatter a little past it.
pub const unlearned = Delay {
  expected: (longest_ms + shortest_ms) * 1000 / 2,
  doubt: (longest_ms - shortest_ms) * 1000 / 2 + 10_000,
  is_learned: false,
}

// The first timing replaces the guess, and each later one moves the estimate a quarter of the way.
pub fn Delay.after_timing(self, measured: Micros) -> Delay {
  claim never panics
  claim min(@expected, measured) <= result.expected <= max(@expected, measured)
  claim result.is_learned and (@is_learned or result.expected == measured)

  expected = if @is_learned { Micros((3 * Int(@expected) + measured) / 4) } else { measured }
  Delay { expected, doubt: expected / 16, is_learned: true }
}

// What's believed of the rest of a stroke, once `elapsed` of it has gone by.
pub fn Delay.remaining(self, elapsed: Micros) -> Delay {
  claim every wait: Int {
    if wait >= 0 and (elapsed + wait - @expected).abs() <= @doubt {
      (wait - result.expected).abs() <= result.doubt
    }
  }

  earliest = max(Int(@expected) - @doubt - elapsed, 0)
  latest = max(Int(@expected) + @doubt - elapsed, 0)
  expected = (earliest + latest) / 2
  Delay { ..self, expected: Micros(expected), doubt: Micros(latest - expected) }
}

// A breaker that's rated for `rated` microseconds really takes `took`, which is within 2% of that.
pub spec fn is_stroke(took: Int, rated: Int) -> Bool {
  20_000 <= rated <= 500_000 and (took - rated).abs() * 50 <= rated
}

// The belief allows for every stroke of such a breaker, and once it's learned, is close to them.
pub spec fn Delay.fits(self, rated: Int) -> Bool {
  (not @is_learned or is_stroke(@expected, rated)) and every took: Int {
    if is_stroke(took, rated) { (took - @expected).abs() <= @doubt }
  }
}

// So however many times a breaker is timed, its next stroke is one that a prediction allows for.
pub proof fn belief_always_fits(delay: Delay, took: Micros, rated: Int) {
  require is_stroke(took, rated)

  claim unlearned.fits(rated)
  claim if delay.fits(rated) { delay.after_timing(took).fits(rated) }
}

expect unlearned.after_timing(160_000)
  == Delay { expected: 160_000, doubt: 10_000, is_learned: true }

expect unlearned.after_timing(160_000).after_timing(164_000).expected == 161_000

// Part of the range that it was guessed to be in has gone by.
expect unlearned.remaining(110_000) == Delay { ..unlearned, expected: 200_000, doubt: 200_000 }
