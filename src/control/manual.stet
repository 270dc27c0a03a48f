// The orders that a technician can give a machine.

pub type Order = start | auto
