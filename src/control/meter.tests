type Period = Int where 14_000 <= it <= 25_000  // from 71 Hz down to 40 Hz

const nominal = Nominal { frequency: 50_000, voltage: 400_000 }

fn Meter.sample_live(edit self, capture: Capture) {
  @sample(Sensor { capture, voltage: nominal.voltage }, nominal)
}

// Its wire has come alive, and has yet to cross zero.
fn live_meter() -> Meter {
  var meter = Meter()
  meter.sample_live(Capture {})
  meter
}

// Samples a steady wave that first crossed zero at `start`, every 20 ms for `cycles` cycles.
fn watch(period: Period, start: Timestamp, first_count: u8, cycles: Int) -> Meter {
  var meter = live_meter()
  for cycle in 1..=cycles {
    crossings = cycle * 20_000 / period
    meter.sample_live(Capture {
      crossings: first_count +% u8.wrap(crossings),
      at: start +% u32(crossings * period),
    })
  }

  meter
}

test "a steady wave is measured to the millihertz" (period: Period, start: Timestamp, count: u8) {
  wave = watch(period, start, count, 20).wave(start +% 400_000) else panic("there's a wave")
  expect (F64(wave.frequency) - 1.0e9 / F64(period)).abs() <= 0.5
  expect wave.age == 400_000 % period
}

test "both registers may wrap inside the window" {
  start = u32.max_value() - 350_000
  expect watch(20_000, start, 240, 20).wave(start +% 400_007) == Wave { frequency: 50_000, age: 7 }
}

test "there's no wave until the window is full" {
  expect watch(20_000, 0, 0, 7).wave(140_000) is none
  expect watch(20_000, 0, 0, 8).wave(160_000) is not none
}

test "a wave that stops is forgotten" {
  var meter = watch(20_000, 0, 0, 20)
  for _ in 0..3 { meter.sample_live(Capture { crossings: 20, at: 400_000 }) }
  expect meter.wave(460_000) is none

  meter.sample_live(Capture { crossings: 21, at: 470_000 })
  expect meter.wave(480_000) is none
}

test "a wire that goes dead for one cycle is measured afresh, without the edge that it returns on" {
  var meter = watch(20_000, 0, 0, 20)
  meter.sample(Sensor { capture: Capture { crossings: 20, at: 400_000 }, voltage: 39_999 }, nominal)
  expect meter.wave(420_000) is none

  meter.sample_live(Capture { crossings: 21, at: 433_000 })
  for count in 22..=29 {
    expect meter.wave(u32(count * 20_000)) is none
    meter.sample_live(Capture { crossings: u8(count), at: u32(count * 20_000 + 9000) })
  }

  expect meter.wave(600_000) == Wave { frequency: 50_000, age: 11_000 }
}

test "a burst of noise isn't a wave" {
  gap = each(0, 100)
  var meter = live_meter()
  for count in 1..=8 {
    meter.sample_live(Capture { crossings: u8(count), at: u32(count * gap) })
  }

  expect meter.wave(1000) is none
}

test "a frequency doesn't rest on a crossing that's more than 250 ms old" {
  // The newest crossing is fresh, but the timer has been stalling.
  var meter = live_meter()
  for count in 1..=8 {
    meter.sample_live(Capture { crossings: u8(count), at: u32(count * 35_000) })
  }

  expect meter.wave(285_000) is some(Wave { age: 5000, .. })
  expect meter.wave(285_001) is none
}
