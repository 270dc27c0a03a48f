// Nudges a machine's throttle and voltage regulator, a little in each cycle.
import ../wiring { Nominal, Trim }

// Each nudge closes one part in this many of a gap. That's slow beside an engine's own governor, so
// the two don't hunt.
const response_cycles = 64

// How far to move each control, in parts per billion.
pub data Nudge { throttle: Int, regulator: Int }

pub data Trims { throttle: Trim = 0, regulator: Trim = 0 }

pub fn raising_by(millihertz: Int, millivolts: Int, nominal: Nominal) -> Nudge {
  Nudge {
    throttle: millihertz * (1_000_000_000 / response_cycles) / nominal.frequency,
    regulator: millivolts * (1_000_000_000 / response_cycles) / nominal.voltage,
  }
}

// The trim that moves a setting of `own` by `amount` of its units, rounded down.
fn trim_for(amount: Int, own: u32) -> Int { (amount * 1_000_000_000).floor_div(own) }

// The largest amount whose trim is at most this one.
pub fn offset(trim: Trim, own: u32) -> Int { ((trim + 1) * own - 1).floor_div(1_000_000_000) }

// Moves a setting of `own` by `amount` of its units. Returns none if that would pass `travel`.
pub fn moved(trim: Trim, own: u32, amount: Int, travel: Trim) -> Trim? {
  require own > 0

  if not (-Int(own) <= amount <= own) { return none }

  // Each end of the move is rounded by itself, so that many moves add up exactly.
  from = offset(trim, own)
  next = trim + trim_for(from + amount, own) - trim_for(from, own)
  if next.abs() <= travel { Trim(next) } else { none }
}

// Each control has an end stop at `travel`, on either side.
pub fn Trims.nudge(edit self, nudge: Nudge, travel: Trim) {
  require travel >= 0

  @throttle = (@throttle + nudge.throttle).clamp(-travel, travel)
  @regulator = (@regulator + nudge.regulator).clamp(-travel, travel)
}
