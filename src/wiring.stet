// The signals that pass between the controller and the machines, and the units that they're in.
// The controller knows nothing of the simulation but what's here.

pub type Millihertz = Int where 0 <= it <= 100_000
pub type Millivolts = u32
pub type Milliwatts = Int
pub type Rating = Milliwatts where 1_000_000 <= it <= 10_000_000_000  // one machine's full load
pub type Load = Milliwatts where 0 <= it <= 1_000_000_000_000         // the whole center's
pub type Micros = u32

// A reading of the free-running 1 MHz counter, which wraps every 71 minutes.
pub type Timestamp = u32

// Angles are in billionths of a turn, so millihertz times microseconds is an exact angle.
pub const turn = 1_000_000_000

// The frequency and voltage that the supply is meant to have.
pub data Nominal { frequency: Millihertz, voltage: Millivolts }
  where frequency == 50_000 or frequency == 60_000, voltage > 0

// One electrical cycle, which is also the time between two runs of the controller.
pub fn Nominal.cycle(self) -> Micros { Micros(turn / @frequency) }

pub fn Nominal.is_dead(self, voltage: Millivolts) -> Bool { Int(voltage) * 10 < @voltage }

// What claims mean by a dead wire. They don't use `is_dead`, so that a mistake there fails them.
pub spec fn Nominal.reads_dead(self, voltage: Int) -> Bool { voltage * 10 < @voltage }

// A zero-crossing timer's registers: a wrapping count of rising crossings, and the latest's time.
pub data Capture { crossings: u8 = 0, at: Timestamp = 0 }

// What the center wants now, and the most that it will want in the next few minutes.
pub data Demand { now: Load, peak: Load } where now <= peak

pub data Sensor { capture: Capture = Capture {}, voltage: Millivolts = 0 }
pub data Power { real: Milliwatts = 0, reactive: Milliwatts = 0 }

pub data MachineReading {
  terminals: Sensor = Sensor {},
  output: Power = Power {},
  closed_at: Timestamp? = none,  // when the breaker's contacts met, if they're still together
  has_failed: Bool = false,      // the engine's alarm
}

pub data Readings { now: Timestamp, supply: Sensor, machines: List<MachineReading> }

// How far a throttle or a regulator is from the machine's own setting, in parts per billion.
pub const full_travel = 250_000_000
pub type Trim = Int where -full_travel <= it <= full_travel

// The controller's outputs to one machine. A breaker follows `closes_breaker` after its delay.
pub data Controls {
  runs: Bool = false,
  closes_breaker: Bool = false,
  throttle: Trim = 0,
  regulator: Trim = 0,
}
