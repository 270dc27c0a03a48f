// Judges whether a breaker may be ordered closed, and whether that order may stand. The controller
// and a technician go through the same checks.
part rules/closing

import ../wiring { Micros, Millivolts, Nominal }
import ./delay { Delay }
import ./meter { Wave }
import ./supply { Supply }
import ./synchronizer { Mismatch, Prediction, Slip, crossed_on_time, in_phase_after }

// `voltage_gap` is how many millivolts the machine is above the supply.
pub type Attempt = dead_supply | live_supply(prediction: Prediction, voltage_gap: Int)

pub type Refusal =
  | mismatch(Mismatch)
  | supply_claimed
  | breaker_test
  | supply_busy
  | speed_unsettled

// The attempt has passed if there's no refusal.
pub data Trial { attempt: Attempt, refusal: Refusal? }

// Why an order to close is taken back while the breaker is still on its way.
pub type Withdrawal = engine_failed | crossing_overdue | drifted(Mismatch) | supply_live

// Judges an order that would be given now. `is_settled` is whether the speed passes the caller's
// own test. Returns none if the supply is live, and nothing can be predicted of it.
pub fn judge(
  wave: Wave,
  voltage: Millivolts,
  is_settled: Bool,
  delay: Delay,
  supply: Supply,
) -> Trial? {
  claim never panics
  claim if result is some(trial) and trial.refusal is none {
    is_settled and may_close(wave, voltage, delay, supply)
  }

  voltage_gap = supply.voltage_gap(voltage)
  if supply.is_dead() {
    refusal = dead_refusal(voltage_gap, try supply.slip(wave), is_settled, supply)
    return Trial { attempt: :dead_supply, refusal }
  }

  live = try supply.wave
  prediction = try synchronizer.predict(wave, live, delay, supply.nominal)
  refusal = live_refusal(prediction, voltage_gap, is_settled, supply)
  prove every wait: Int {
    if refusal is none and (wait - delay.expected).abs() <= delay.doubt {
      in_phase_after(wave, live, wait)
    }
  } by {
    synchronizer.passing_covers_every_delay(wave, live, delay, supply.nominal, wait)
  }

  Trial { attempt: :live_supply(prediction, voltage_gap), refusal }
}

fn dead_refusal(voltage_gap: Int, slip: Slip, is_settled: Bool, supply: Supply) -> Refusal? {
  if supply.interlock is :testing { return :breaker_test }
  if supply.interlock is not :vacant { return :supply_claimed }
  if synchronizer.level_mismatch(voltage_gap, slip, supply.nominal) is some(mismatch) {
    return :mismatch(mismatch)
  }

  if is_settled { none } else { :speed_unsettled }
}

fn live_refusal(
  prediction: Prediction,
  voltage_gap: Int,
  is_settled: Bool,
  supply: Supply,
) -> Refusal? {
  if prediction.mismatch(voltage_gap, supply.nominal) is some(mismatch) {
    return :mismatch(mismatch)
  }

  if supply.interlock is not :steady { return :supply_busy }
  if is_settled { none } else { :speed_unsettled }
}

// A prediction supposes steady speeds, but a turn in the load moves the supply within one stroke.
// So call this in each cycle after the order, to predict again for the rest of the stroke.
pub fn reason_to_withdraw(
  measured: Wave?,
  voltage: Millivolts,
  delay: Delay,
  elapsed: Micros,
  supply: Supply,
) -> Withdrawal? {
  claim never panics
  claim if result is none and not supply.reads_dead() {
    measured is some(wave)
      and supply.wave is some(live)
      and still_in_step(wave, live, voltage - supply.voltage, delay, elapsed, supply.nominal)
  }

  // A failure on either side spoils the prediction before the waves show it.
  if supply.interlock is :upset { return :engine_failed }
  if supply.is_dead() { return none }

  (some(wave), some(live)) = (measured, supply.wave) else return :crossing_overdue
  rest = delay.remaining(elapsed)
  prediction = synchronizer.predict(wave, live, rest, supply.nominal) else return :crossing_overdue
  if prediction.mismatch(Int(voltage) - supply.voltage, supply.nominal) is some(mismatch) {
    return :drifted(mismatch)
  }

  prove every wait: Int {
    if (wait - rest.expected).abs() <= rest.doubt { in_phase_after(wave, live, wait) }
  } by {
    synchronizer.passing_covers_every_delay(wave, live, rest, supply.nominal, wait)
  }

  none
}
