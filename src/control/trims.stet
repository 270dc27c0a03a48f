// Nudges a machine's throttle and voltage regulator, a little in each cycle.
import ../wiring { Nominal, Trim }

// Each nudge closes one part in this many of a gap. That's slow beside an engine's own governor, so
// the two don't hunt.
const response_cycles = 64

// How far to move each control, in parts per billion.
pub data Nudge { throttle: Int, regulator: Int }

pub data Trims { throttle: Trim = 0, regulator: Trim = 0 }

pub fn raising_by(millihertz: Int, millivolts: Int, nominal: Nominal) -> Nudge {
  Nudge {
    throttle: millihertz * (1_000_000_000 / response_cycles) / nominal.frequency,
    regulator: millivolts * (1_000_000_000 / response_cycles) / nominal.voltage,
  }
}

// Each control has an end stop at `travel`, on either side.
pub fn Trims.nudge(edit self, nudge: Nudge, travel: Trim) {
  require travel >= 0

  @throttle = (@throttle + nudge.throttle).clamp(-travel, travel)
  @regulator = (@regulator + nudge.regulator).clamp(-travel, travel)
}
