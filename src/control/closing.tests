import ./delay { unlearned }

const nominal = Nominal { frequency: 50_000, voltage: 400_000 }
const timed = unlearned.after_timing(300_000)

// The breaker was ordered 100 ms ago, and the supply last rose through zero 10 ms ago.
fn withdrawal(wave: Wave?, voltage: Millivolts = 400_000) -> Withdrawal? {
  live = Wave { frequency: 50_000, age: 10_000 }
  supply = Supply { nominal, now: 0, uptime: 0s, voltage: 400_000, wave: live, interlock: :busy }
  reason_to_withdraw(wave, voltage, timed, 100_000, supply)
}

test "each reason for withdrawing an order" {
  // It's 7.2° behind, which 0.1 Hz makes up in the 200 ms that are left.
  on_course = Wave { frequency: 50_100, age: 9580 }
  expect withdrawal(on_course) is none
  expect withdrawal(on_course, 421_000) == :drifted(:voltage(21_000))
  expect withdrawal(Wave { ..on_course, frequency: 50_201 }) == :drifted(:frequency(201))
  expect withdrawal(Wave { ..on_course, frequency: 50_170 }) is some(:drifted(:phase(_)))
  expect withdrawal(Wave { ..on_course, age: 20_001 }) == :crossing_overdue
  expect withdrawal(none) == :crossing_overdue
}
