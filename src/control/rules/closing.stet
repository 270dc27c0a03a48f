// The rules for closing one breaker, with their own copy of each limit. Only claims use these.
part of closing

// The machine suits the supply, and the interlock says that no other machine is in its way.
pub spec fn may_close(wave: Wave, voltage: Millivolts, delay: Delay, supply: Supply) -> Bool {
  suits_supply(wave, voltage, delay, supply)
    and if supply.reads_dead() { supply.interlock is :vacant } else { supply.interlock is :steady }
}

// The machine is fit to join the supply, whether that's dead or live.
pub spec fn suits_supply(wave: Wave, voltage: Millivolts, delay: Delay, supply: Supply) -> Bool {
  if supply.reads_dead() { return near_nominal(wave, voltage, supply.nominal) }
  supply.wave is some(live) and in_step(wave, live, voltage - supply.voltage, delay, supply.nominal)
}

// The rule for the machine that claims a dead supply, which the center's load will then run on.
pub spec fn near_nominal(machine: Wave, voltage: Int, nominal: Nominal) -> Bool {
  (voltage - nominal.voltage).abs() * 20 <= nominal.voltage
    and (machine.frequency - nominal.frequency).abs() <= 200
}

// The rule for closing onto a live supply. The phases agree for every delay that the breaker is
// believed able to have.
pub spec fn in_step(
  machine: Wave,
  supply: Wave,
  voltage_gap: Int,
  delay: Delay,
  nominal: Nominal,
) -> Bool {
  is_matched(machine, supply, voltage_gap, nominal) and every wait: Int {
    if (wait - delay.expected).abs() <= delay.doubt { in_phase_after(machine, supply, wait) }
  }
}

// The rule for an order that still stands `elapsed` microseconds after it was given. The phases
// agree at each instant at which the contacts may yet meet.
pub spec fn still_in_step(
  machine: Wave,
  supply: Wave,
  voltage_gap: Int,
  delay: Delay,
  elapsed: Int,
  nominal: Nominal,
) -> Bool {
  is_matched(machine, supply, voltage_gap, nominal) and every wait: Int {
    if wait >= 0 and (elapsed + wait - delay.expected).abs() <= delay.doubt {
      in_phase_after(machine, supply, wait)
    }
  }
}

// The voltages are within 5% of nominal of each other, the frequencies are within 0.2 Hz, and
// neither wave is overdue.
spec fn is_matched(machine: Wave, supply: Wave, voltage_gap: Int, nominal: Nominal) -> Bool {
  voltage_gap.abs() * 20 <= nominal.voltage
    and (machine.frequency - supply.frequency).abs() <= 200
    and crossed_on_time(machine, nominal)
    and crossed_on_time(supply, nominal)
}
