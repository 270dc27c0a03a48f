// What the controller knows of the supply in one cycle.
import ../wiring { Millivolts, Nominal, Timestamp }
import ./meter { Wave }

pub type Interlock =
  | vacant  // every breaker is open, and none has been ordered closed
  | steady
  | busy   // a breaker or a load transfer has just been set moving
  | upset  // the engine has just failed behind a breaker that's closed or closing

pub data Supply {
  nominal: Nominal,
  now: Timestamp,
  uptime: Duration,  // unlike `now`, this doesn't wrap
  voltage: Millivolts,
  wave: Wave?,
  interlock: Interlock,
}

pub fn Supply.is_dead(self) -> Bool { Int(@voltage) * 10 < @nominal.voltage }
