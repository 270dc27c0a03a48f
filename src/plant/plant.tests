const nominal = Nominal { frequency: 50_000, voltage: 400_000 }
const machine = Machine { name: "A", kw: 100, volts: 400, hertz: 50, breaker_ms: 300 }
const idle = Controls { runs: true }
const joined = Controls { runs: true, closes_breaker: true }
const kw = 1_000_000

fn Plant.run(edit self, cycles: Int, load: Load, controls: [Controls]) {
  for _ in 0..cycles { @step(load, at => controls[at]) }
}

test "an idle machine follows its throttle and regulator, and its timer shows it" {
  var plant = Plant([machine], nominal, 1)
  controls = [Controls { ..idle, throttle: 20_000_000, regulator: -50_000_000 }]
  plant.run(1000, 0, controls)
  first = plant.readings.machines[0].terminals.capture
  plant.run(100, 0, controls)
  last = plant.readings.machines[0].terminals.capture
  hertz = F64(last.crossings -% first.crossings) * 1.0e6 / F64(last.at -% first.at)
  expect (hertz - 51.0).abs() < 0.001
  expect 379_999 <= plant.readings.machines[0].terminals.voltage <= 380_000
  expect not plant.is_live()
}

test "a breaker closes after its delay, give or take 2%" (seed: u8) {
  var plant = Plant([machine], nominal, seed)
  ordered = plant.readings.now
  plant.run(14, 0, [joined])
  expect plant.readings.machines[0].closed_at is none
  plant.run(2, 0, [joined])
  expect plant.readings.machines[0].closed_at is some(at) and 294_000 <= at -% ordered <= 306_000
}

// control/delay.stet supposes this of a breaker.
test "a breaker with any delay closes within 2% of it" (breaker_ms: ratings.BreakerMs, seed: u8) {
  var plant = Plant([Machine { ..machine, breaker_ms }], nominal, seed)
  ordered = plant.readings.now
  plant.run(26, 0, [joined])
  expect plant.readings.machines[0].closed_at is some(at)
    and 980 * breaker_ms <= at -% ordered <= 1020 * breaker_ms
}

test "half load slows a machine by half its droop" {
  var plant = Plant([machine], nominal, 1)
  plant.run(500, 0, [idle])
  plant.run(1000, 51 * kw, [joined])
  expect (plant.readings.machines[0].output.real - 50 * kw).abs() < kw / 2
  expect (plant.hertz() - 49.0).abs() < 0.01
}

test "closing out of step throws more than their rating between two machines" {
  var plant = Plant([machine, machine], nominal, 1)
  plant.run(1000, 0, [joined, idle])
  plant.generators[1].phase = plant.generators[0].phase + 0.25
  while plant.contact_degrees(1) is none { plant.run(1, 0, [joined, joined]) }
  expect plant.contact_degrees(1) is some(degrees) and (degrees - 90.0).abs() < 0.1
  expect plant.readings.machines[0].output.real < -200 * kw
  expect plant.readings.machines[1].output.real > 200 * kw
}
