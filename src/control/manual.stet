// The orders that a technician can give a machine, and the reasons for refusing them.
import ../wiring { Load, Milliwatts }

pub type Order = start | stop | auto

pub type Denial = out_of_service | breaker_moving | needed(staying: Milliwatts, need: Load)
