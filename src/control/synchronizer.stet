// Predicts where two waves will be when a breaker's contacts meet, and judges whether it may close.
import ../wiring { Micros, Millivolts, Nominal, turn }
import ./delay { Delay }
import ./meter { Wave }

pub const max_voltage_percent = 5
pub const max_slip_millihertz = 200
pub const max_phase_degrees = 5

// A crossing that's on time can seem this late. A timer jitters by a few microseconds, and a
// frequency is an average over seven cycles, so it trails a wave that's slowing down.
const grace_micros = 40

pub type Slip = Int where -100_000 <= it <= 100_000
pub type Phase = Int where -turn / 2 <= it < turn / 2
type Drift = Int where 0 <= it <= 100_000 << 32

pub data Prediction {
  slip: Slip,    // how much faster the machine runs than the supply, in millihertz
  phase: Phase,  // how far it will lead the supply when the contacts meet
  doubt: Drift,  // how far off that may be, given what's known of the delay
  age: Micros,   // the time since the older of the two zero crossings
}

// How far a steady wave will have turned, from its last zero crossing, after `wait`.
pub spec fn turned(wave: Wave, wait: Int) -> Int { wave.frequency * (wave.age + wait) }

// After `wait`, the two waves will be no more than 5° apart.
pub spec fn in_phase_after(machine: Wave, supply: Wave, wait: Int) -> Bool {
  apart = (turned(machine, wait) - turned(supply, wait)).floor_mod(turn)
  min(apart, turn - apart) * 360 <= 5 * turn
}

// The wave's latest crossing is at most one cycle old: a nominal cycle, or its own plus 40 µs.
pub spec fn crossed_on_time(wave: Wave, nominal: Nominal) -> Bool {
  wave.age * nominal.frequency <= turn or (wave.age - 40) * wave.frequency <= turn
}

// Predicts the outcome of ordering the breaker closed now.
pub fn predict(machine: Wave, supply: Wave, delay: Delay, nominal: Nominal) -> Prediction? {
  claim never panics
  claim terminates

  // There's a prediction just when both waves have crossed zero on time.
  claim (result is not none)
    == (crossed_on_time(machine, nominal) and crossed_on_time(supply, nominal))

  if is_overdue(machine, nominal) or is_overdue(supply, nominal) { return none }

  slip = machine.frequency - supply.frequency
  phase = lead_after(machine, supply, delay.expected)
  Prediction { slip, phase, doubt: slip.abs() * delay.doubt, age: max(machine.age, supply.age) }
}

// A slow wave's own cycle is longer than the controller's, so some of those have no crossing.
fn is_overdue(wave: Wave, nominal: Nominal) -> Bool {
  wave.age > nominal.cycle() and (Int(wave.age) - grace_micros) * wave.frequency > turn
}

// How far the machine will lead the supply after `micros`, if both hold their speeds.
pub fn lead_after(machine: Wave, supply: Wave, micros: Micros) -> Phase {
  wait = Int(micros)
  lead = machine.frequency * (machine.age + wait) - supply.frequency * (supply.age + wait)
  (lead + turn / 2).floor_mod(turn) - turn / 2
}

// The cycle nearest to `now` in which an order would land in phase, if the slip held. It may have
// gone by, but isn't before zero. With no slip, one cycle is as good as another.
pub fn Prediction.best_time(self, now: Duration, nominal: Nominal) -> Duration? {
  if @slip == 0 { return none }
  cycle = Int(nominal.cycle())
  var micros = -@phase / @slip
  if now.micros() + micros < cycle { micros += turn / @slip.abs() }
  now + (micros + cycle / 2).floor_div(cycle) * cycle * 1us
}

// What's out of limits, with the difference in millivolts or millihertz, or the worst likely angle.
pub type Mismatch = voltage(Int) | frequency(Int) | phase(Int)

pub fn is_voltage_near(voltage_gap: Int, nominal: Nominal) -> Bool {
  voltage_gap.abs() * 100 <= max_voltage_percent * Int(nominal.voltage)
}

// Compares a machine's voltage and speed with a supply's, or with what a dead one should have.
pub fn level_mismatch(voltage_gap: Int, slip: Slip, nominal: Nominal) -> Mismatch? {
  require voltage_gap.abs() <= Millivolts.max_value()

  if not is_voltage_near(voltage_gap, nominal) { return :voltage(voltage_gap) }
  if slip.abs() > max_slip_millihertz { :frequency(slip) } else { none }
}

// Returns the first reason not to close onto a live supply, or none if everything's within limits.
pub fn Prediction.mismatch(self, voltage_gap: Int, nominal: Nominal) -> Mismatch? {
  require voltage_gap.abs() <= Millivolts.max_value()

  claim never panics

  if level_mismatch(voltage_gap, @slip, nominal) is some(mismatch) { return mismatch }
  worst = @phase.abs() + @doubt
  if worst * 360 > max_phase_degrees * turn { :phase(worst) } else { none }
}

// A prediction that passes is good for every delay that the breaker is believed able to have.
pub proof fn passing_covers_every_delay(
  machine: Wave,
  supply: Wave,
  delay: Delay,
  nominal: Nominal,
  wait: Int,
) {
  require (wait - delay.expected).abs() <= delay.doubt
  claim if predict(machine, supply, delay, nominal) is some(prediction)
      and prediction.mismatch(0, nominal) is none {
    in_phase_after(machine, supply, wait)
  }

  spec slip = machine.frequency - supply.frequency
  spec drift = slip * (wait - delay.expected)
  prove drift.abs() <= slip.abs() * delay.doubt
}
