// Remembers a machine's slip for the last second, to tell whether it has held at any one value.
import ../wiring { Nominal }
import ./matcher { settled_for, settled_millihertz }
import ./synchronizer { Slip }

// A reading from each cycle of a second at 60 Hz, including both ends.
const capacity = 62

pub type Steadiness { ring: [i32; capacity] = [0; capacity], newest: Int = 0, filled: Int = 0 }
  where 0 <= newest < capacity, 0 <= filled <= capacity

pub fn Steadiness.new() -> Steadiness { Steadiness {} }

// Call this or `forget` once a cycle.
pub fn Steadiness.record(edit self, slip: Slip) {
  @newest = (@newest + 1) % capacity
  @ring[@newest] = i32(slip)
  @filled = min(@filled + 1, capacity)
}

pub fn Steadiness.forget(edit self) { @filled = 0 }

// Whether every reading for a whole second is near the latest.
pub fn Steadiness.has_held(self, nominal: Nominal) -> Bool {
  cycles = settled_for.micros().ceil_div(nominal.cycle())
  if @filled <= cycles { return false }
  for back in 1..=cycles {
    earlier = @ring[(@newest - back).floor_mod(capacity)]
    if (Int(earlier) - @ring[@newest]).abs() > settled_millihertz { return false }
  }

  true
}
