// The orders that a technician can give a machine, and the reasons for refusing them.
import ../wiring { Load, Millihertz, Millivolts, Milliwatts }
import ./delay { Delay }
import ./matcher { Attempt, Refusal, may_close }
import ./meter { Wave }
import ./supply { Supply }
import ./synchronizer { Mismatch, Phase, Slip, in_phase_after }
import ./trims { Trims }

pub type Order =
  | start
  | speed(millihertz: Int)
  | volts(millivolts: Int)
  | close
  | stop
  | auto
  | look
  | test

// A machine's own no-load settings, before any nudge. Its dials are marked from these, so orders
// can use them, though the controller's own matching can't.
pub data Settings { frequency: Millihertz, voltage: Millivolts } where frequency > 0, voltage > 0

// What a machine with no load settles at.
pub fn Settings.nudged(self, by: Trims) -> Settings {
  Settings {
    frequency: @frequency + trims.offset(by.throttle, u32(@frequency)),
    voltage: Millivolts(@voltage + trims.offset(by.regulator, @voltage)),
  }
}

pub type Denial =
  | out_of_service
  | breaker_moving
  | not_in_hand
  | not_running
  | running
  | supply_live
  | supply_busy
  | on_supply
  | past_stop
  | warming_up
  | no_wave
  | no_supply_wave
  | unpredicted(Mismatch?)  // a crossing is overdue, whatever else is wrong
  | unsafe(Attempt, Refusal)
  | voltage_leaving(gap: Int)
  | needed(staying: Milliwatts, need: Load)

// What a synchroscope would show. On a dead supply there's no phase.
pub data View { voltage_gap: Int, slip: Slip, phase: Phase?, delay: Delay }

// Returns none if a live supply's wave hasn't been measured.
pub fn view(wave: Wave, voltage: Millivolts, delay: Delay, supply: Supply) -> View? {
  phase = if supply.is_dead() { none } else { synchronizer.lead_after(wave, try supply.wave, 0) }
  View { voltage_gap: supply.voltage_gap(voltage), slip: try supply.slip(wave), phase, delay }
}

pub type Trial = passed(Attempt) | failed(Denial)

// One try to close, under the controller's own checks. `is_settled` is whether the slip has held.
pub fn try_closing(
  wave: Wave,
  voltage: Millivolts,
  is_settled: Bool,
  delay: Delay,
  supply: Supply,
) -> Trial {
  claim if result is :passed(_) { is_settled and may_close(wave, voltage, delay, supply) }

  voltage_gap = supply.voltage_gap(voltage)
  slip = supply.slip(wave) else return :failed(:no_supply_wave)
  if supply.is_dead() {
    return trial(:dead_supply, matcher.dead_refusal(voltage_gap, slip, is_settled, supply))
  }

  live = supply.wave else panic("a live supply with a slip has a wave")
  prediction = synchronizer.predict(wave, live, delay, supply.nominal) else return :failed(
    :unpredicted(synchronizer.level_mismatch(voltage_gap, slip, supply.nominal))
  )
  refusal = matcher.live_refusal(prediction, voltage_gap, is_settled, supply)
  prove every wait: Int {
    if refusal is none and (wait - delay.expected).abs() <= delay.doubt {
      in_phase_after(wave, live, wait)
    }
  } by {
    synchronizer.passing_covers_every_delay(wave, live, delay, supply.nominal, wait)
  }

  trial(:live_supply(prediction, voltage_gap), refusal)
}

fn trial(attempt: Attempt, refusal: Refusal?) -> Trial {
  if refusal is some(reason) { :failed(:unsafe(attempt, reason)) } else { :passed(attempt) }
}
