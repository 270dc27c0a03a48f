// The choice of 50 or 60 Hz, for tests. A test draws one as a parameter, or tries both by
// `each_mains`.
import ./ratings { Hertz }
import ./wiring { Nominal }

pub type Mains = fifty | sixty

pub fn each_mains() -> Mains { each(:fifty, :sixty) }

pub table Mains.hertz(self) -> Int {
  :fifty => 50
  :sixty => 60
}

pub fn Mains.nominal(self, volts: Int = 400) -> Nominal {
  Nominal { frequency: @hertz() * 1000, voltage: u32(volts * 1000) }
}

// The `hertz` of a machine that needs no nudge on this supply.
pub fn Mains.setting(self) -> Hertz { Hertz.units(@hertz() * 1000) }
