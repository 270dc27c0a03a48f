// Decides which machines run, and how much of the demand they're given.
import ../wiring { Load, Milliwatts, Nominal }

// The gap between these keeps a machine from starting and stopping over and over.
const start_above_percent = 80
const release_below_percent = 70

// A faster change could shift the supply's phase while a breaker is on its way.
const ramp_percent_per_second = 2

pub type Call = start | keep | release

// Machines are called on in the order that they're listed. So each is judged by the capacity ahead
// of it: all that's in service, and the part of that which is on the supply and staying there.
pub data Cover { need: Load, in_service: Milliwatts = 0, staying: Milliwatts = 0 }

pub fn Cover.call(self) -> Call {
  if @need * 100 <= @staying * release_below_percent { return :release }
  if @need * 100 > @in_service * start_above_percent { :start } else { :keep }
}

// The load to connect for the next cycle. Any demand above it is shed.
pub fn next_load(load: Load, demand: Load, capacity: Milliwatts, nominal: Nominal) -> Load {
  require capacity >= 0

  // The machines on the supply are never given more than they're rated for.
  claim result <= capacity

  // Load that's connected and still wanted is dropped only for lack of capacity.
  claim result >= min(min(load, demand), capacity)

  step = capacity * ramp_percent_per_second * 10 / nominal.frequency
  min(demand.clamp(load - step, load + step), capacity)
}

test "a machine starts above 80% of the capacity ahead, and is released at 70%" {
  expect Cover { need: 81, in_service: 100, staying: 100 }.call() == :start
  expect Cover { need: each(71, 80), in_service: 100, staying: 100 }.call() == :keep
  expect Cover { need: 70, in_service: 100, staying: 100 }.call() == :release
  expect Cover { need: 70, in_service: 100, staying: 0 }.call() == :keep
}

test "the load moves by 2% of the capacity in a second" {
  nominal = Nominal { frequency: 50_000, voltage: 400_000 }
  (demand, expected) = each((9_000_000, 520_000), (0, 480_000), (505_000, 505_000))
  var load: Load = 500_000
  for _ in 0..50 { load = next_load(load, demand, 1_000_000, nominal) }
  expect load == expected
}
