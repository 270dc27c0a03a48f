// Measures a wave's frequency and phase from its zero-crossing timer.
import ../wiring { Capture, Micros, Millihertz, Nominal, Sensor, Timestamp, turn }

// A longer window averages out more of the timer's jitter, but lags further behind a change.
const window = 8

// The oldest crossing that a frequency may rest on. A whole window at 40 Hz takes 200 ms.
const max_window_micros = 250_000

// A slow wave can go one cycle without a crossing. After this many, it's gone.
const max_quiet_cycles = 2

// `age` is the time since the wave last rose through zero.
pub data Wave { frequency: Millihertz, age: Micros }

pub type Meter {
  ring: [Capture; window] = [Capture {}; window],
  newest: Int = 0,
  filled: Int = 0,
  quiet_cycles: Int = 0,
  was_dead: Bool = true,  // in the latest sample
} where 0 <= newest < window, 0 <= filled <= window, 0 <= quiet_cycles <= max_quiet_cycles

pub fn Meter.new() -> Meter { Meter {} }

// The capture that was taken in `back` captures before the latest.
pub spec fn Meter.captured(self, back: Int) -> Capture { @ring[(@newest - back).floor_mod(window)] }

// The meter has kept the timer's capture if it's a new one, along with the seven before it. Those
// that count all come from cycles in which the wire was live from start to end.
pub spec fn sampled(before: Meter, after: Meter, sensor: Sensor, nominal: Nominal) -> Bool {
  capture = sensor.capture
  if after.was_dead != nominal.reads_dead(sensor.voltage) { return false }
  if before.was_dead or after.was_dead {
    return after.filled == 0 and after.captured(0).crossings == capture.crossings
  }

  if capture.crossings == before.captured(0).crossings {
    return (after.filled == before.filled or after.filled == 0)
      and every back in 0..8 { after.captured(back) == before.captured(back) }
  }

  after.filled == min(before.filled + 1, 8)
    and after.captured(0) == capture
    and every back in 1..8 { after.captured(back) == before.captured(back - 1) }
}

pub spec fn micros_between(from: Timestamp, to: Timestamp) -> Int {
  (Int(to) - from).floor_mod(1 << 32)
}

pub spec fn turns_between(first: Capture, last: Capture) -> Int {
  (Int(last.crossings) - first.crossings).floor_mod(256)
}

// The wave's age is that of `last`, and its frequency is the average since `first`, to the nearest
// millihertz. Even `first` is no more than a quarter of a second old.
pub spec fn measured_from(wave: Wave, first: Capture, last: Capture, now: Timestamp) -> Bool {
  span = micros_between(first.at, last.at)
  wave.age == micros_between(last.at, now)
    and span > 0
    and (wave.frequency * span - turns_between(first, last) * 1_000_000_000).abs() * 2 <= span
    and span + wave.age <= 250_000
}

// Call this once a cycle.
pub fn Meter.sample(edit self, sensor: Sensor, nominal: Nominal) {
  claim never panics
  claim sampled(old self, self, sensor, nominal)

  capture = sensor.capture
  if capture.crossings != @ring[@newest].crossings {
    @newest = (@newest + 1) % window
    @ring[@newest] = capture
    @filled = min(@filled + 1, window)
    @quiet_cycles = 0
  } else if @quiet_cycles < max_quiet_cycles {
    @quiet_cycles += 1
  } else {
    @filled = 0
  }

  // The next wave on a dead wire has nothing to do with the last, and the edge on which it comes
  // can trip the timer at any point of its cycle.
  is_dead = nominal.is_dead(sensor.voltage)
  if replace(edit @was_dead, is_dead) or is_dead { @filled = 0 }
}

// Returns none until there's a full window of recent crossings, or if they're too fast to be a
// generator's.
pub fn Meter.wave(self, now: Timestamp) -> Wave? {
  claim never panics
  claim if result is some(wave) {
    @filled == 8 and measured_from(wave, @captured(7), @captured(0), now)
  }

  // Eight recent crossings at up to 100 Hz always make a wave.
  spec took = micros_between(@captured(7).at, @captured(0).at)
  claim if @filled == 8
      and 0 < took <= 250_000 - micros_between(@captured(0).at, now)
      and turns_between(@captured(7), @captured(0)) * 10_000 <= took {
    result is not none
  }

  if @filled < window { return none }
  last = @ring[@newest]
  first = @ring[(@newest + 1) % window]
  span = Int(last.at -% first.at)
  age = now -% last.at
  if span == 0 or span + age > max_window_micros { return none }
  turns = Int(last.crossings -% first.crossings)
  Wave { frequency: try Millihertz.of((turns * turn + span / 2) / span), age }
}
