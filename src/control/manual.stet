// The orders that a technician can give a machine, and the reasons for refusing them.
import ../wiring { Load, Millihertz, Millivolts, Milliwatts }

pub type Order = start | speed(millihertz: Int) | volts(millivolts: Int) | stop | auto

// A machine's own no-load settings, before any nudge. Its dials are marked from these, so orders
// can use them, though the controller's own matching can't.
pub data Settings { frequency: Millihertz, voltage: Millivolts } where frequency > 0, voltage > 0

pub type Denial =
  | out_of_service
  | breaker_moving
  | not_in_hand
  | not_running
  | on_supply
  | past_stop
  | needed(staying: Milliwatts, need: Load)
