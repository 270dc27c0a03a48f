// A simulated zero-crossing detector, wired to a timer's capture input.
import random { Rng }
import ../wiring { Capture, Micros, Timestamp }

const jitter_micros = 2

// The detector sees nothing below this fraction of the nominal voltage.
const threshold = 0.2

pub type Timer { pub readonly capture: Capture = Capture {}, phase: F64 = 0.0 }

pub fn Timer.new() -> Timer { Timer {} }

// The same angle, within half a turn of zero.
pub fn centered(turns: F64) -> F64 { turns - turns.round() }

// Follows the wave through the cycle that began at `start`, at the end of which it's at `phase`.
// The wave has to have made between a half and one and a half turns.
pub fn Timer.follow(
  edit self,
  phase: F64,
  voltage: F64,
  start: Timestamp,
  cycle: Micros,
  edit rng: Rng,
) {
  from = @phase
  to = from + 1.0 + centered(phase - from)
  crossings = to.floor()
  @phase = to - crossings
  if crossings == 0.0 or voltage < threshold { return }

  offset = ((crossings - from) / (to - from) * F64(cycle)).to_int() else panic("a phase is finite")
  @capture = Capture {
    crossings: @capture.crossings +% (if crossings == 1.0 { 1 } else { 2 }),
    at: start +% u32(max(offset - rng.below(jitter_micros + 1), 0)),
  }
}
