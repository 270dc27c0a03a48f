// A simulated engine and alternator, with a drooping governor and voltage regulator.
//
// Speeds and voltages are fractions of the supply's nominal ones, powers are fractions of the
// machine's rating, and angles are in turns.
import ../ratings { Machine }
import ../wiring { Controls, Micros, Nominal, Trim }
import ./breaker { Breaker }
import ./timer { Timer, centered }

pub const reactance = 0.2
const run_up_seconds = 3.0  // from rest to nominal speed, at rated torque
const engine_lag_seconds = 0.2
const field_lag_seconds = 0.3
const engine_braking = -0.05
const max_drive = 1.1
const voltage_droop = 0.05
const field_cut_in_speed = 0.6

internal data Generator {
  rating: F64,  // in milliwatts
  set_speed: F64,
  set_voltage: F64,
  governor_gain: F64,
  breaker: Breaker,
  timer: Timer,
  has_failed: Bool = false,
  drive: F64 = 0.0,
  speed: F64 = 0.0,
  phase: F64,
  emf: F64 = 0.0,      // the voltage behind the reactance
  voltage: F64 = 0.0,  // at the terminals
  real: F64 = 0.0,
  reactive: F64 = 0.0,
  contact_angle: F64? = none,  // its lead when it last joined, or none if the supply was dead
}

internal fn Generator.new(machine: Machine, nominal: Nominal, phase: F64) -> Generator {
  Generator {
    rating: F64(machine.rating()),
    set_speed: F64(machine.hertz.units) / F64(nominal.frequency),
    set_voltage: F64(machine.volts * 1000) / F64(nominal.voltage),
    governor_gain: 10_000.0 / F64(machine.droop_percent.units),
    breaker: Breaker(Micros(machine.breaker_ms * 1000)),
    timer: Timer(),
    phase,
  }
}

internal fn Generator.is_connected(self) -> Bool { @breaker.closed_at() is not none }

// Coasting down isn't simulated.
internal fn Generator.come_to_rest(edit self) {
  (@drive, @speed, @emf, @voltage) = (0.0, 0.0, 0.0, 0.0)
}

// Moves the rotor and the field on by one nominal cycle, under the load that they had.
internal fn Generator.spin(edit self, controls: Controls, seconds: F64, hertz: F64) {
  has_fuel = controls.runs and not @has_failed
  if not has_fuel and not @is_connected() {
    @come_to_rest()
    return
  }

  speed_error = trimmed(@set_speed, controls.throttle) - @speed
  fuel = if has_fuel { speed_error * @governor_gain } else { engine_braking }
  @drive += (fuel.clamp(engine_braking, max_drive) - @drive) * (seconds / engine_lag_seconds)

  // The angle uses the new speed. With the old one, a rotor's swings would grow at each step.
  @speed += (@drive - @real) * (seconds / run_up_seconds)
  @phase = centered(@phase + @speed * hertz * seconds)

  wanted = trimmed(@set_voltage, controls.regulator) - voltage_droop * @reactive
  field = if @speed > field_cut_in_speed { wanted } else { 0.0 }
  @emf += (field - @voltage) * (seconds / field_lag_seconds)
}

fn trimmed(setting: F64, trim: Trim) -> F64 { setting * (1.0 + F64(trim) * 1.0e-9) }
