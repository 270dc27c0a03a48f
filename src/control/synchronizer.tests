import random
import ../plant/timer { Timer }
import ../wiring { Sensor }
import ./meter { Meter }

const nominal = Nominal { frequency: 50_000, voltage: 400_000 }
const supply = Wave { frequency: 50_000, age: 1000 }
const known = Delay { expected: 500_000, doubt: 10_000, is_learned: true }
const perfect = Prediction { slip: 0, phase: 0, doubt: 0, age: 0 }

test "a machine that's 18° behind and 0.1 Hz fast aligns in half a second" {
  expect predict(Wave { frequency: 50_100, age: 0 }, supply, known, nominal)
    == Prediction { slip: 100, phase: 0, doubt: turn / 1000, age: 1000 }
}

test "a slow machine falls further behind" {
  expect predict(Wave { frequency: 49_900, age: 0 }, supply, known, nominal)?.phase == -turn / 10
}

test "a crossing that's more than a cycle old gives no prediction" {
  // A slow wave has its own cycle and 40 µs, and a fast one has a nominal cycle.
  (frequency, age) = each((49_000, 20_448), (50_000, 20_040), (51_000, 20_000))
  expect predict(Wave { frequency, age: u32(age) }, supply, known, nominal) is not none

  late = Wave { frequency, age: u32(age + 1) }
  expect predict(late, supply, known, nominal) is none
  expect predict(supply, late, known, nominal) is none
}

test "each limit holds on both sides" {
  sign = each(1, -1)
  expect perfect.mismatch(sign * 20_000, nominal) is none
  expect perfect.mismatch(sign * 20_001, nominal) == :voltage(sign * 20_001)
  expect Prediction { ..perfect, slip: sign * 200 }.mismatch(0, nominal) is none
  expect Prediction { ..perfect, slip: sign * 201 }.mismatch(0, nominal) == :frequency(sign * 201)

  at_limit = Prediction { ..perfect, phase: sign * (turn / 72) }
  expect at_limit.mismatch(0, nominal) is none
  expect Prediction { ..at_limit, doubt: 1 }.mismatch(0, nominal) == :phase(turn / 72 + 1)
}

test "the best time to order is the nearest, past or to come, unless that's before midnight" {
  ahead = Prediction { slip: 10, phase: turn / 4, doubt: 0, age: 0 }
  expect ahead.best_time(1m, nominal) == 35s
  expect Prediction { ..ahead, slip: -10 }.best_time(1m, nominal) == 85s
  expect ahead.best_time(20s, nominal) == 95s
  expect Prediction { ..ahead, slip: 0 }.best_time(1m, nominal) is none
}

// Times a wave that slows by `slowing` millihertz in each cycle, and predicts from it in each.
fn expect_predictions(millihertz: Int, slowing: Int, seed: Int) {
  var timer = Timer(), meter = Meter(), rng = random.new(seed), turns = 0.0
  for done in 1..=150 {
    turns += F64(millihertz - slowing * done) * 20_000.0e-9
    timer.follow(turns, 1.0, u32(done - 1) * 20_000, 20_000, edit rng)
    meter.sample(Sensor { capture: timer.capture, voltage: nominal.voltage }, nominal)
    if done <= 12 { continue }
    wave = meter.wave(u32(done) * 20_000) else panic("the window is full")
    expect predict(wave, supply, known, nominal) is not none
    expect predict(supply, wave, known, nominal) is not none
  }
}

type Steady = Int where 40_000 <= it <= 70_000
type NearNominal = Int where 50_000 <= it <= 52_000

test "a steady wave is never overdue, whether it's the machine's or the supply's" (
  millihertz: Steady,
  seed: u16,
) {
  expect_predictions(millihertz, 0, seed)
}

test "a wave that slows through nominal as fast as an engine can is never overdue" (
  millihertz: NearNominal,
  seed: u16,
) {
  expect_predictions(millihertz, 17, seed)
}
