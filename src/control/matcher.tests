import ./delay { unlearned }
import ./supply { Interlock }

const nominal = Nominal { frequency: 50_000, voltage: 400_000 }
const timed = unlearned.after_timing(300_000)

data Outcome { verdict: Verdict, time: Duration, trims: Trims }

// Runs a machine that ignores its controls until the first verdict. It starts half a turn away
// from a 50 Hz supply.
fn first_verdict(
  frequency: Int,
  voltage: Millivolts,
  delay: Delay = timed,
  interlock: Interlock = :steady,
  is_live: Bool = true,
) -> Outcome {
  var matcher = Matcher(0s), trims = Trims {}, time = 0s
  loop {
    supply = Supply {
      nominal,
      now: 0,
      uptime: time,
      voltage: if is_live { 400_000 } else { 0 },
      wave: if is_live { Wave { frequency: 50_000, age: 10_000 } } else { none },
      interlock,
    }

    wave = Wave { frequency, age: u32(time.micros() * frequency % turn / frequency) }
    verdict = matcher.step(edit trims, wave, voltage, Steadiness(), delay, supply)
    if verdict is not :wait { return Outcome { verdict, time, trims } }
    time += 20ms
  }
}

test "the breaker is ordered early by its learned delay" {
  // At 0.1 Hz, half a turn takes 5 s.
  ms = each(40, 300, 500)
  outcome = first_verdict(50_100, 400_000, unlearned.after_timing(u32(ms * 1000)))
  expect outcome.verdict is :close(:live_supply(_, 0))
  expect outcome.time == 5s - ms * 1ms
}

test "each reason for refusing a live supply" {
  expect first_verdict(50_100, 421_000).verdict is :refuse(_, :mismatch(:voltage(21_000)))
  expect first_verdict(49_700, 400_000).verdict is :refuse(_, :mismatch(:frequency(-300)))
  expect first_verdict(50_100, 400_000, unlearned).verdict is :refuse(_, :mismatch(:phase(_)))
  expect first_verdict(50_100, 400_000, interlock: :busy).verdict is :refuse(_, :supply_busy)
  expect first_verdict(50_150, 400_000).verdict is :refuse(_, :speed_unsettled)
}

test "an untimed breaker closes at a slow slip" {
  expect first_verdict(50_040, 400_000, unlearned).verdict is :close(_)
}

test "a dead supply goes only to a healthy machine, and only if it's unclaimed" {
  expect first_verdict(50_000, 400_000, interlock: :vacant, is_live: false).verdict
    == :close(:dead_supply)
  expect first_verdict(52_000, 400_000, interlock: :vacant, is_live: false).verdict
    == :refuse(:dead_supply, :mismatch(:frequency(2000)))
  expect first_verdict(50_000, 400_000, interlock: each(:busy, :steady), is_live: false).verdict
    == :refuse(:dead_supply, :supply_claimed)
}

test "a dead supply's voltage limit holds on both sides of nominal" {
  sign = each(1, -1)
  at_limit = Millivolts(400_000 + sign * 20_000)
  expect first_verdict(50_000, at_limit, interlock: :vacant, is_live: false).verdict
    == :close(:dead_supply)

  past_limit = Millivolts(400_000 + sign * 20_001)
  expect first_verdict(50_000, past_limit, interlock: :vacant, is_live: false).verdict
    == :refuse(:dead_supply, :mismatch(:voltage(sign * 20_001)))
}

test "a machine that doesn't respond is given up, with its controls at their stops" {
  outcome = first_verdict(50_000, 440_000)
  expect outcome.verdict is :give_up
  expect outcome.trims.throttle > 0 and outcome.trims.regulator == -100_000_000
}
