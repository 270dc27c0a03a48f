// Brings one running machine into step with the supply, and picks the instant to close its breaker.
part rules/matcher

import ../wiring { Millivolts, Nominal, turn }
import ./closing { Attempt, Refusal, may_close }
import ./delay { Delay }
import ./meter { Wave }
import ./steadiness { OnTarget, Steadiness, is_near, settled_for, settled_millihertz }
import ./supply { Supply }
import ./synchronizer { Slip, max_slip_millihertz }
import ./trims { Trims, raising_by }

// Matching may use 10% of each control. The rest of the travel is kept for carrying load.
pub const matching_travel = 100_000_000
const patience = 60s
const pause_after_refusal = 5s

// The machine runs a little fast, so that the waves keep meeting and it picks up load as it joins.
// An untimed breaker gets a slip so slow that any delay would land it within the phase limit.
const usual_slip_millihertz = 100
const cautious_slip_millihertz = 40

pub type Verdict = wait | refuse(Attempt, Refusal) | close(Attempt) | give_up

type Throttle = free | at_highest | at_lowest

// What a machine's speed has to do for a second before its breaker may close.
type Goal =
  | wanted_slip
  | any_lead           // run faster than the supply
  | wanted_or_holding  // keep the wanted slip, or hold at any other

// A throttle at its stop brings the speed no nearer to the wanted one, so the machine may make do
// with what it has. On a live supply that takes a timed breaker, which doesn't need any one slip.
// Its speed is then steady, since its throttle is.
table goal(is_dead: Bool, is_timed: Bool, throttle: Throttle) -> Goal {
  true  | _    | :at_highest or :at_lowest => :wanted_or_holding
  false | true | :at_highest               => :any_lead
  _     | _    | _                         => :wanted_slip
}

// A predicted phase, plus the slip in half a cycle.
type Lead = Int where -2 * turn <= it <= 2 * turn

pub type Matcher {
  next_attempt: Duration,
  last_hopeful: Duration,  // when it last had a wave, and wasn't stuck
  on_target: OnTarget,
  last_lead: Lead? = none,
}

pub fn Matcher.new(uptime: Duration) -> Matcher {
  Matcher { next_attempt: uptime + settled_for, last_hopeful: uptime, on_target: OnTarget(uptime) }
}

// Call this once a cycle, with the machine's voltage, and its wave if that can be measured.
pub fn Matcher.step(
  edit self,
  edit trims: Trims,
  measured: Wave?,
  voltage: Millivolts,
  steadiness: Steadiness,
  delay: Delay,
  supply: Supply,
) -> Verdict {
  claim never panics
  claim if result is :close(_) {
    measured is some(wave) and may_close(wave, voltage, delay, supply)
  }

  claim if result is :give_up and measured is some(wave) {
    may_give_up(trims, wave, voltage, delay, supply)
  }

  // Every try ends in an order or a refusal, and only a refusal puts off the next.
  claim if result is not :give_up {
    (result is :close(_) | :refuse(_, _))
      == (measured is some(wave) and (old self).tries(wave, delay, supply))
  }

  claim @next_attempt
    == if result is :refuse(_, _) { supply.uptime + 5s } else { old @next_attempt }

  claim if result is not :give_up
      and not supply.reads_dead()
      and measured is some(wave)
      and lead(wave, delay, supply) is some(latest) {
    @last_lead == latest
  }

  voltage_gap = supply.voltage_gap(voltage)
  if has_hope(trims, measured, voltage_gap, delay, supply) { @last_hopeful = supply.uptime }
  if supply.uptime - @last_hopeful >= patience { return :give_up }

  wave = measured else return :wait
  slip = supply.slip(wave) else return :wait
  nudge = raising_by(wanted_slip(delay, supply) - slip, -voltage_gap, supply.nominal)
  trims.nudge(nudge, matching_travel)

  is_settled = @watch_speed(slip, throttle(trims), steadiness, delay, supply)
  if not @is_due(wave, delay, supply) { return :wait }

  trial = closing.judge(wave, voltage, is_settled, delay, supply) else return :wait
  refusal = trial.refusal else return :close(trial.attempt)
  @next_attempt = supply.uptime + pause_after_refusal
  :refuse(trial.attempt, refusal)
}

fn throttle(trims: Trims) -> Throttle {
  if trims.throttle.abs() < matching_travel { return :free }
  if trims.throttle > 0 { :at_highest } else { :at_lowest }
}

fn wanted_slip(delay: Delay, supply: Supply) -> Int {
  if supply.is_dead() { return 0 }
  if delay.is_learned { usual_slip_millihertz } else { cautious_slip_millihertz }
}

fn has_hope(trims: Trims, measured: Wave?, voltage_gap: Int, delay: Delay, supply: Supply) -> Bool {
  measured is some(wave)
    and not is_throttle_stuck(throttle(trims), wave, delay, supply)
    and not is_regulator_stuck(trims, voltage_gap, supply.nominal)
}

// A throttle at its stop may still give a slip that's worth waiting with.
fn is_throttle_stuck(throttle: Throttle, wave: Wave, delay: Delay, supply: Supply) -> Bool {
  if throttle is :free { return false }
  slip = supply.slip(wave) else return true

  // A machine that could claim a dead supply may wait its turn. Once the supply is vacant it has
  // only its minute, or one on the edge of the limits would get another for each lucky reading.
  if supply.is_dead() {
    return supply.interlock is :vacant or slip.abs() > max_slip_millihertz
  }

  if throttle is :at_highest { slip < least_slip(delay) } else { slip > wanted_slip(delay, supply) }
}

// A regulator at its stop may still have brought the voltage near enough.
fn is_regulator_stuck(trims: Trims, voltage_gap: Int, nominal: Nominal) -> Bool {
  trims.regulator.abs() >= matching_travel
    and not synchronizer.is_voltage_near(voltage_gap, nominal)
}

// Being timed mustn't cost a machine its place, so a timed one keeps trying at the slowest slip
// that an untimed one can join at. Keep each well above the slowest that counts as settled for it,
// or a machine could wait all day without joining or giving way.
fn least_slip(delay: Delay) -> Int {
  if delay.is_learned {
    cautious_slip_millihertz - settled_millihertz
  } else {
    cautious_slip_millihertz
  }
}

// Returns whether the speed has met its goal.
fn Matcher.watch_speed(
  edit self,
  slip: Slip,
  throttle: Throttle,
  steadiness: Steadiness,
  delay: Delay,
  supply: Supply,
) -> Bool {
  is_wanted = is_near(slip, wanted_slip(delay, supply))
  match goal(supply.is_dead(), delay.is_learned, throttle) {
    :wanted_slip => @on_target.has_stayed(is_wanted, supply.uptime)
    :any_lead => @on_target.has_stayed(slip > 0, supply.uptime)
    :wanted_or_holding =>
      @on_target.has_stayed(is_wanted, supply.uptime) or steadiness.has_held(supply.nominal)
  }
}

// A dead supply is tried at once, and a live one as the waves align. Neither is during a pause.
fn Matcher.is_due(edit self, wave: Wave, delay: Delay, supply: Supply) -> Bool {
  (supply.is_dead() or @is_aligning(wave, delay, supply)) and supply.uptime >= @next_attempt
}

// True in the cycle whose order would land nearest to the waves' meeting. That's the one in which
// the predicted phase, taken half a cycle later, has changed sign without going round the back.
fn Matcher.is_aligning(edit self, wave: Wave, delay: Delay, supply: Supply) -> Bool {
  live = supply.wave else return false
  prediction = synchronizer.predict(wave, live, delay, supply.nominal) else return false
  lead = prediction.phase + prediction.slip * supply.nominal.cycle() / 2
  before = replace(edit @last_lead, lead) else return false
  (before < 0) != (lead < 0) and (lead - before).abs() < turn / 2
}
