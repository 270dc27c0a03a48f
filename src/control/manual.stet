// The orders that a technician can give a machine, and the reasons for refusing them.

pub type Order = start | auto

pub type Denial = out_of_service | breaker_moving
