// Shares the load in proportion to the machines' ratings, while holding the supply at nominal.
import ../wiring { Milliwatts, Power, Rating }
import ./supply { Supply }
import ./trims { Nudge }

const whole = 1_000_000_000
const balanced_percent = 2
const unloaded_percent = 5

// No machine is pushed past this loading, even when a trip has left the others' load to it.
const flat_out = whole * 105 / 100

// With a usual droop, this moves two thirds of a transfer in about 8 s.
const transfer_divisor = 10_000

// Power as a fraction of a rating, in parts per billion.
pub data Loading { real: Int = 0, reactive: Int = 0 }

// With no capacity to share it, nobody is asked for anything.
pub fn loading(power: Power, capacity: Milliwatts) -> Loading {
  watts = capacity / 1000
  if watts == 0 { return Loading {} }
  Loading {
    real: power.real * (whole / 1000) / watts,
    reactive: power.reactive * (whole / 1000) / watts,
  }
}

pub fn Loading.is_near(self, target: Loading) -> Bool {
  (@real - target.real).abs() * 100 <= balanced_percent * whole
}

// Every machine gets the same correction of frequency and voltage, and the corrections of their
// shares cancel out, so the two jobs hardly disturb each other.
pub fn nudge(actual: Loading, target: Loading, supply: Supply) -> Nudge {
  nominal = supply.nominal

  // A supply that has just been claimed takes a few cycles to measure.
  slow_by = if supply.wave is some(wave) { nominal.frequency - wave.frequency } else { 0 }
  common = trims.raising_by(slow_by, Int(nominal.voltage) - supply.voltage, nominal)
  throttle = common.throttle + (min(target.real, flat_out) - actual.real) / transfer_divisor

  // An engine that's being driven by the others, or is flat out, can't follow its throttle. Moving
  // it further would only throw the frequency off once the machine was left on its own.
  is_futile = if throttle < 0 { actual.real < 0 } else { actual.real > flat_out }
  Nudge {
    throttle: if is_futile { 0 } else { throttle },
    regulator: common.regulator
      + (min(target.reactive, flat_out) - actual.reactive) / transfer_divisor,
  }
}

// What's left drops onto the other machines, so it has to be small for them too.
pub fn is_unloaded(output: Power, rating: Rating, others: Milliwatts) -> Bool {
  scale = if others > 0 { min(rating, others) } else { rating }
  max(output.real.abs(), output.reactive.abs()) * 100 <= unloaded_percent * scale
}

expect is_unloaded(Power { real: 5_000_000 }, 100_000_000, 200_000_000)
expect not is_unloaded(Power { real: 5_000_000 }, 100_000_000, 10_000_000)
expect not is_unloaded(Power { reactive: -5_000_001 }, 100_000_000, 0)
