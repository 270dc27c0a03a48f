// What the controller knows of the supply in one cycle.
import ../wiring { Millivolts, Nominal, Timestamp }
import ./meter { Wave }
import ./synchronizer { Slip }

pub type Interlock =
  | vacant   // every breaker is open, and none has been ordered closed
  | testing  // the same, but for the breakers of stopped machines that are being timed
  | steady
  | busy   // a breaker or a load transfer has just been set moving
  | upset  // the engine has just failed behind a breaker that's closed or closing

pub data Supply {
  nominal: Nominal,
  now: Timestamp,
  uptime: Duration,  // unlike `now`, this doesn't wrap
  voltage: Millivolts,
  wave: Wave?,
  interlock: Interlock,
}

// A machine is compared with the supply, or with what a dead one should have.
pub fn Supply.voltage_gap(self, voltage: Int) -> Int {
  voltage - (if @is_dead() { @nominal.voltage } else { @voltage })
}

// Returns none if a live supply's wave hasn't been measured.
pub fn Supply.slip(self, machine: Wave) -> Slip? {
  machine.frequency - (if @is_dead() { @nominal.frequency } else { (try @wave).frequency })
}

pub fn Supply.is_dead(self) -> Bool { @nominal.is_dead(@voltage) }

// The same, for claims.
pub spec fn Supply.reads_dead(self) -> Bool { @nominal.reads_dead(@voltage) }
