// The orders that a technician can give a machine, and the reasons for refusing them.
import ../wiring { Load, Millihertz, Millivolts, Milliwatts }
import ./closing { Attempt, Refusal }
import ./delay { Delay }
import ./meter { Wave }
import ./supply { Supply }
import ./synchronizer { Mismatch, Phase, Slip }
import ./trims { Trims }

pub type Order =
  | start
  | speed(millihertz: Int)
  | volts(millivolts: Int)
  | close
  | stop
  | auto
  | look
  | test

// A machine's own no-load settings, before any nudge. Its dials are marked from these, so orders
// can use them, though the controller's own matching can't.
pub data Settings { frequency: Millihertz, voltage: Millivolts } where frequency > 0, voltage > 0

// What a machine with no load settles at.
pub fn Settings.nudged(self, by: Trims) -> Settings {
  Settings {
    frequency: @frequency + trims.offset(by.throttle, u32(@frequency)),
    voltage: Millivolts(@voltage + trims.offset(by.regulator, @voltage)),
  }
}

pub type Denial =
  | out_of_service
  | breaker_moving
  | not_in_hand
  | not_running
  | running
  | supply_live
  | supply_busy
  | on_supply
  | past_stop
  | warming_up
  | no_wave
  | no_supply_wave
  | unpredicted(Mismatch?)  // a crossing is overdue, whatever else is wrong
  | unsafe(Attempt, Refusal)
  | voltage_leaving(gap: Int)
  | needed(staying: Milliwatts, need: Load)

// What a synchroscope would show. On a dead supply there's no phase.
pub data View { voltage_gap: Int, slip: Slip, phase: Phase?, delay: Delay }

// Returns none if a live supply's wave hasn't been measured.
pub fn view(wave: Wave, voltage: Millivolts, delay: Delay, supply: Supply) -> View? {
  phase = if supply.is_dead() { none } else { synchronizer.lead_after(wave, try supply.wave, 0) }
  View { voltage_gap: supply.voltage_gap(voltage), slip: try supply.slip(wave), phase, delay }
}
