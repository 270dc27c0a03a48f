// Tells whether a machine's speed has settled. A prediction supposes a constant slip, so the speed
// has to stay put for a while, and not just sweep through the right value.
//
// There are two tests, for two kinds of caller. The controller chose the slip, so `OnTarget` asks
// whether the machine has stayed at that one. A technician may choose any, so `Steadiness` asks
// whether it has held at whatever it is now.
import ../wiring { Nominal }
import ./synchronizer { Slip }

pub const settled_millihertz = 20
pub const settled_for = 1s

pub fn is_near(millihertz: Int, other: Int) -> Bool {
  (millihertz - other).abs() <= settled_millihertz
}

pub type OnTarget { last_miss: Duration }

pub fn OnTarget.new(uptime: Duration) -> OnTarget { OnTarget { last_miss: uptime } }

// Records one reading, and returns whether none has missed for a whole second.
pub fn OnTarget.has_stayed(edit self, is_hit: Bool, uptime: Duration) -> Bool {
  if not is_hit { @last_miss = uptime }
  uptime - @last_miss >= settled_for
}

// A reading from each cycle of a second at 60 Hz, including both ends.
const capacity = 62

// Remembers the slip for the last second.
pub type Steadiness { ring: [i32; capacity] = [0; capacity], newest: Int = 0, filled: Int = 0 }
  where 0 <= newest < capacity, 0 <= filled <= capacity

pub fn Steadiness.new() -> Steadiness { Steadiness {} }

// Call this or `forget` once a cycle.
pub fn Steadiness.record(edit self, slip: Slip) {
  @newest = (@newest + 1) % capacity
  @ring[@newest] = i32(slip)
  @filled = min(@filled + 1, capacity)
}

pub fn Steadiness.forget(edit self) { @filled = 0 }

// Whether every reading for a whole second is near the latest.
pub fn Steadiness.has_held(self, nominal: Nominal) -> Bool {
  cycles = settled_for.micros().ceil_div(nominal.cycle())
  if @filled <= cycles { return false }
  for back in 1..=cycles {
    earlier = @ring[(@newest - back).floor_mod(capacity)]
    if not is_near(earlier, @ring[@newest]) { return false }
  }

  true
}
