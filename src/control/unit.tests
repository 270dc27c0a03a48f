import ../wiring { Nominal, Power }

const kw = 1_000_000

const steady = Supply {
  nominal: Nominal { frequency: 50_000, voltage: 400_000 },
  now: 0,
  uptime: 0s,
  voltage: 400_000,
  wave: none,
  interlock: :steady,
}

const share = Share {
  loading: Loading { real: 500_000_000 },
  is_balanced: false,
  connected: 200 * kw,
  staying: 100 * kw,
}

const needed = Cover { need: 100 * kw, in_service: 100 * kw, staying: 100 * kw }
const released = Cover { ..needed, need: 50 * kw }

fn unit_in(stage: Stage) -> Unit { Unit { ..Unit(100 * kw), stage } }
fn carrying(real: Int) -> MachineReading { MachineReading { output: Power { real }, closed_at: 0 } }

test "a breaker is timed, even across the counter's wrap" {
  var unit = unit_in(:closing(u32.max_value() - 99_999))
  unit.step(MachineReading {}, Supply { ..steady, voltage: 0 }, share, needed)
  expect unit.event is none and unit.controls().closes_breaker
  unit.step(MachineReading { closed_at: 80_000 }, steady, share, needed)
  expect unit.event == :joined(180_000) and unit.delay.expected == 180_000
}

test "a released machine unloads, then opens, then stops" {
  var unit = unit_in(:closed(:sharing))
  unit.step(carrying(50 * kw), steady, share, released)
  expect unit.event == :unloading
  unit.step(carrying(5 * kw + 1), steady, share, released)
  expect unit.controls().closes_breaker and unit.controls().throttle < 0
  unit.step(carrying(5 * kw), steady, share, released)
  expect unit.event == :open_ordered and not unit.controls().closes_breaker
  unit.step(carrying(5 * kw), steady, share, released)
  expect unit.event is none and unit.controls().runs
  unit.step(MachineReading {}, steady, share, released)
  expect unit.event == :opened
  unit.step(MachineReading {}, steady, share, released)
  expect unit.event == :stopped and not unit.controls().runs
}

test "a machine that's needed again while it unloads stays on" {
  var unit = unit_in(:closed(:unloading))
  unit.step(carrying(0), steady, share, needed)
  expect unit.event == :reloading and unit.is_staying()
}

test "an engine isn't stopped behind a breaker that closes after its order was withdrawn" {
  var unit = unit_in(:closing(0))
  unit.step(MachineReading {}, Supply { ..steady, interlock: :upset }, share, released)
  expect unit.event == :withdrawn(:engine_failed)
  unit.step(MachineReading {}, steady, share, released)
  unit.step(carrying(0), steady, share, released)
  expect unit.controls().runs and not unit.controls().closes_breaker
  unit.step(MachineReading {}, steady, share, released)
  expect unit.event == :stopped
}

test "with no machine staying, what's left has to be small for those that haven't opened yet" {
  var unit = unit_in(:closed(:unloading))
  beside_a_small_one = Share { ..share, connected: 110 * kw }
  unit.step(carrying(-kw), steady, beside_a_small_one, Cover { need: 0 })
  expect unit.event is none
  unit.step(carrying(-kw / 2), steady, beside_a_small_one, Cover { need: 0 })
  expect unit.event == :open_ordered
}

test "a test is withdrawn if the supply should come alive during its stroke" {
  var unit = unit_in(:testing(0))
  unit.step(MachineReading {}, steady, share, needed)
  expect unit.event == :withdrawn(:supply_live) and unit.delay == delay.unlearned
  expect not unit.controls().closes_breaker and not unit.controls().runs
}
