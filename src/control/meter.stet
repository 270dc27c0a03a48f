// Measures a wave's frequency and phase from its zero-crossing timer.
import ../wiring { Capture, Micros, Millihertz, Timestamp, turn }

// A longer window averages out more of the timer's jitter, but lags further behind a change.
const window = 8

// A slow wave can go one cycle without a crossing. After this many, it's gone.
const max_quiet_cycles = 2

// `age` is the time since the wave last rose through zero.
pub data Wave { frequency: Millihertz, age: Micros }

pub type Meter {
  ring: [Capture; window] = [Capture {}; window],
  newest: Int = 0,
  filled: Int = 0,
  quiet_cycles: Int = 0,
} where 0 <= newest < window, 0 <= filled <= window, 0 <= quiet_cycles <= max_quiet_cycles

pub fn Meter.new() -> Meter { Meter {} }

// Call this once a cycle.
pub fn Meter.sample(edit self, capture: Capture) {
  claim never panics

  if capture.crossings != @ring[@newest].crossings {
    @newest = (@newest + 1) % window
    @ring[@newest] = capture
    @filled = min(@filled + 1, window)
    @quiet_cycles = 0
  } else if @quiet_cycles < max_quiet_cycles {
    @quiet_cycles += 1
  } else {
    @filled = 0
  }
}

// Returns none until there's a full window of crossings, or if they're too fast to be a
// generator's.
pub fn Meter.wave(self, now: Timestamp) -> Wave? {
  claim never panics

  if @filled < window { return none }
  last = @ring[@newest]
  first = @ring[(@newest + 1) % window]
  span = Int(last.at -% first.at)
  if span == 0 { return none }
  turns = Int(last.crossings -% first.crossings)
  Wave { frequency: try Millihertz.of((turns * turn + span / 2) / span), age: now -% last.at }
}
