// Brings one running machine into step with the supply, and picks the instant to close its breaker.
import ../wiring { Millivolts, Nominal, turn }
import ./closing { Attempt, Refusal, may_close }
import ./delay { Delay }
import ./meter { Wave }
import ./steadiness { OnTarget, Steadiness, is_near, settled_for, settled_millihertz }
import ./supply { Supply }
import ./synchronizer { Prediction, max_slip_millihertz }
import ./trims { Trims }

// Matching may use 10% of each control. The rest of the travel is kept for carrying load.
pub const matching_travel = 100_000_000
const patience = 60s
const pause_after_refusal = 5s

// The machine runs a little fast, so that the waves keep meeting and it picks up load as it joins.
// An untimed breaker gets a slip so slow that any delay would land it within the phase limit.
const usual_slip_millihertz = 100
const cautious_slip_millihertz = 40

pub type Verdict = wait | refuse(Attempt, Refusal) | close(Attempt) | give_up

// A predicted phase, plus the slip in half a cycle.
type Lead = Int where -2 * turn <= it <= 2 * turn

pub type Matcher {
  next_attempt: Duration,
  last_hopeful: Duration,  // when it last had a wave, and wasn't stuck
  on_target: OnTarget,
  last_lead: Lead? = none,
}

pub fn Matcher.new(uptime: Duration) -> Matcher {
  Matcher { next_attempt: uptime + settled_for, last_hopeful: uptime, on_target: OnTarget(uptime) }
}

// How far the machine would lead the supply if the order were given half a cycle from now.
spec fn lead(wave: Wave, delay: Delay, supply: Supply) -> Int? {
  prediction = try synchronizer.predict(wave, try supply.wave, delay, supply.nominal)
  prediction.phase + prediction.slip * (turn / supply.nominal.frequency) / 2
}

// A machine that isn't pausing tries to close at once on a dead supply, and on a live one when its
// predicted lead passes through zero.
pub spec fn Matcher.tries(self, wave: Wave, delay: Delay, supply: Supply) -> Bool {
  if supply.uptime < @next_attempt { return false }
  if supply.reads_dead() { return true }
  @last_lead is some(before)
    and lead(wave, delay, supply) is some(after)
    and (before < 0 <= after or after < 0 <= before)
    and (after - before).abs() * 2 < turn
}

// Call this once a cycle, with the machine's voltage, and its wave if that can be measured.
pub fn Matcher.step(
  edit self,
  edit controls: Trims,
  measured: Wave?,
  voltage: Millivolts,
  steadiness: Steadiness,
  delay: Delay,
  supply: Supply,
) -> Verdict {
  claim never panics
  claim if result is :close(_) {
    measured is some(wave) and may_close(wave, voltage, delay, supply)
  }

  // A machine with a wave is given up only if its throttle has no travel left, or its voltage is
  // out of limits.
  claim if result is :give_up and measured is not none {
    wanted: Int = if supply.reads_dead() { supply.nominal.voltage } else { supply.voltage }
    controls.throttle.abs() >= 100_000_000 or (voltage - wanted).abs() * 20 > supply.nominal.voltage
  }

  // On a live supply, that stop has to be what keeps it from running 0.04 Hz fast. Once its breaker
  // is timed, anything from 0.02 to 0.1 Hz will do, since an untimed one can join at 0.02 Hz.
  claim if result is :give_up
      and not supply.reads_dead()
      and (Int(voltage) - supply.voltage).abs() * 20 <= supply.nominal.voltage
      and measured is some(wave)
      and supply.wave is some(live) {
    (least, most) = if delay.is_learned { (20, 100) } else { (40, 40) }
    (controls.throttle >= 100_000_000 and wave.frequency - live.frequency < least)
      or (controls.throttle <= -100_000_000 and wave.frequency - live.frequency > most)
  }

  // Every try ends in an order or a refusal, and only a refusal puts off the next.
  claim if result is not :give_up {
    (result is :close(_) | :refuse(_, _))
      == (measured is some(wave) and (old self).tries(wave, delay, supply))
  }

  claim @next_attempt
    == if result is :refuse(_, _) { supply.uptime + 5s } else { old @next_attempt }

  claim if result is not :give_up
      and not supply.reads_dead()
      and measured is some(wave)
      and lead(wave, delay, supply) is some(latest) {
    @last_lead == latest
  }

  nominal = supply.nominal
  voltage_gap = supply.voltage_gap(voltage)
  if measured is some(seen)
      and not is_throttle_stuck(controls, seen, delay, supply)
      and not is_regulator_stuck(controls, voltage_gap, nominal) {
    @last_hopeful = supply.uptime
  }

  if supply.uptime - @last_hopeful >= patience { return :give_up }

  wave = measured else return :wait
  if supply.is_dead() {
    slip = wave.frequency - nominal.frequency
    controls.nudge(trims.raising_by(-slip, -voltage_gap, nominal), matching_travel)

    // A throttle at its stop brings the speed no nearer to nominal, so any that has held will do.
    is_settled = @on_target.has_stayed(is_near(slip, 0), supply.uptime)
      or (controls.throttle.abs() >= matching_travel and steadiness.has_held(nominal))
    trial = closing.judge(wave, voltage, is_settled, delay, supply) else return :wait
    return @attempt(trial.attempt, trial.refusal, supply.uptime)
  }

  live = supply.wave else return :wait
  speed_error = live.frequency + wanted_slip(delay) - wave.frequency
  controls.nudge(trims.raising_by(speed_error, -voltage_gap, nominal), matching_travel)

  // A timed breaker doesn't need any one slip, so a machine whose throttle has run out makes do
  // with what it has. Its speed is steady, since its throttle is.
  makes_do =
    delay.is_learned and controls.throttle >= matching_travel and wave.frequency > live.frequency
  is_settled = @on_target.has_stayed(makes_do or is_near(speed_error, 0), supply.uptime)
  trial = closing.judge(wave, voltage, is_settled, delay, supply) else return :wait
  if trial.attempt is :live_supply(prediction, _) and not @is_aligning(prediction, nominal) {
    return :wait
  }

  @attempt(trial.attempt, trial.refusal, supply.uptime)
}

// A throttle at its stop may still give a slip that's worth waiting with.
fn is_throttle_stuck(controls: Trims, wave: Wave, delay: Delay, supply: Supply) -> Bool {
  if controls.throttle.abs() < matching_travel { return false }
  slip = supply.slip(wave) else return true

  // A machine that could claim a dead supply may wait its turn. Once the supply is vacant it has
  // only its minute, or one on the edge of the limits would get another for each lucky reading.
  if supply.is_dead() {
    return supply.interlock is :vacant or slip.abs() > max_slip_millihertz
  }

  if controls.throttle > 0 { slip < least_slip(delay) } else { slip > wanted_slip(delay) }
}

// A regulator at its stop may still have brought the voltage near enough.
fn is_regulator_stuck(controls: Trims, voltage_gap: Int, nominal: Nominal) -> Bool {
  controls.regulator.abs() >= matching_travel
    and not synchronizer.is_voltage_near(voltage_gap, nominal)
}

fn wanted_slip(delay: Delay) -> Int {
  if delay.is_learned { usual_slip_millihertz } else { cautious_slip_millihertz }
}

// Being timed mustn't cost a machine its place, so a timed one keeps trying at the slowest slip
// that an untimed one can join at. Keep each well above the slowest that counts as settled for it,
// or a machine could wait all day without joining or giving way.
fn least_slip(delay: Delay) -> Int {
  if delay.is_learned {
    cautious_slip_millihertz - settled_millihertz
  } else {
    cautious_slip_millihertz
  }
}

// True in the cycle whose order would land nearest to the waves' meeting. That's the one in which
// the predicted phase, taken half a cycle later, has changed sign without going round the back.
fn Matcher.is_aligning(edit self, prediction: Prediction, nominal: Nominal) -> Bool {
  lead = prediction.phase + prediction.slip * nominal.cycle() / 2
  before = replace(edit @last_lead, lead) else return false
  (before < 0) != (lead < 0) and (lead - before).abs() < turn / 2
}

fn Matcher.attempt(edit self, attempt: Attempt, refusal: Refusal?, uptime: Duration) -> Verdict {
  if uptime < @next_attempt { return :wait }
  reason = refusal else return :close(attempt)
  @next_attempt = uptime + pause_after_refusal
  :refuse(attempt, reason)
}
