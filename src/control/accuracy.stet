// Proves that a machine that's measured to be in step really is, if both waves hold their speeds.
//
// A real wave is described more finely than the controller measures it: its frequency is in
// microhertz, and its angles are in trillionths of a turn.
import ../wiring { Capture, Micros, Nominal, Timestamp }
import ./closing { in_step }
import ./delay { Delay, is_stroke }
import ./meter { Wave, measured_from, micros_between, turns_between }
import ./synchronizer { crossed_on_time, in_phase_after, turned }

const fine_turn = 1_000_000_000_000

// `angle` is how far the wave has turned since the last crossing that was captured.
pub data SteadyWave { microhertz: Int, angle: Int }

// The two ends of a meter's window, and what it made of them.
pub data Measurement { first: Capture, last: Capture, wave: Wave }

spec fn SteadyWave.angle_after(self, micros: Int) -> Int { @angle + @microhertz * micros }

// The wave runs at 40 to 70 Hz, and its timer caught both crossings to within 3 µs.
pub spec fn is_measurement_of(seen: Measurement, real: SteadyWave, now: Timestamp) -> Bool {
  turns = turns_between(seen.first, seen.last)
  age = micros_between(seen.last.at, now)
  span = micros_between(seen.first.at, seen.last.at)
  measured_from(seen.wave, seen.first, seen.last, now)
    and 40_000_000 <= real.microhertz <= 70_000_000
    and turns >= 7
    and real.angle_after(-age).abs() <= 3 * real.microhertz
    and (real.angle_after(-age - span) + turns * fine_turn).abs() <= 3 * real.microhertz
}

pub spec fn within_ten_degrees(machine: SteadyWave, supply: SteadyWave, wait: Int) -> Bool {
  apart = (machine.angle_after(wait) - supply.angle_after(wait)).floor_mod(fine_turn)
  min(apart, fine_turn - apart) * 360 <= 10 * fine_turn
}

// `took` is the time that the breaker really takes, from an order that's given `now`.
pub proof fn contacts_meet_in_step(
  machine: SteadyWave,
  machine_seen: Measurement,
  supply: SteadyWave,
  supply_seen: Measurement,
  now: Timestamp,
  voltage_gap: Int,
  nominal: Nominal,
  delay: Delay,
  rated: Micros,
  took: Micros,
) {
  require is_measurement_of(machine_seen, machine, now), is_measurement_of(supply_seen, supply, now)
  require delay.fits(rated), is_stroke(took, rated)
  require in_step(machine_seen.wave, supply_seen.wave, voltage_gap, delay, nominal)

  claim within_ten_degrees(machine, supply, took)
  claim (machine.microhertz - supply.microhertz).abs() <= 210_000

  prove in_phase_after(machine_seen.wave, supply_seen.wave, took)

  prediction_is_close(machine_seen, machine, now, took, nominal)
  prediction_is_close(supply_seen, supply, now, took, nominal)
}

// One wave's frequency is measured to 5 mHz, so its angle at contact is off by at most 1.1°.
proof fn prediction_is_close(
  seen: Measurement,
  real: SteadyWave,
  now: Timestamp,
  wait: Int,
  nominal: Nominal,
) {
  require is_measurement_of(seen, real, now), crossed_on_time(seen.wave, nominal)
  require 0 <= wait <= 510_000

  claim (real.microhertz - 1000 * seen.wave.frequency).abs() <= 5000
  claim (real.angle_after(wait) - 1000 * turned(seen.wave, wait)).abs() * 3600 <= 11 * fine_turn

  spec span = micros_between(seen.first.at, seen.last.at)
  spec error = real.microhertz - 1000 * seen.wave.frequency
  prove (error * span).abs() <= 420_000_000 + 500 * span
  prove error.abs() <= 5000

  // Even at 40 Hz, a crossing that's on time is little more than 25 ms old.
  prove seen.wave.age <= 25_100
  prove (error * (seen.wave.age + wait)).abs() <= 5000 * 535_100
}
