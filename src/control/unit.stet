// Takes one machine through its sequence: start, match, close, share, unload, open and stop.
part obey

import ../wiring { Controls, Load, MachineReading, Micros, Milliwatts, Nominal, Rating, Timestamp }
import ./delay { Delay }
import ./dispatch { Call, Cover }
import ./manual { Denial, Order, Settings, View }
import ./matcher {
  Attempt, Matcher, Refusal, Withdrawal, matching_travel, may_close, settled_millihertz,
  still_in_step,
}
import ./meter { Meter }
import ./sharing { Loading }
import ./steadiness { Steadiness }
import ./supply { Supply }
import ./synchronizer
import ./trims { Trims }

const warm_up = 10s

pub type Duty = loading | sharing | unloading

// Who decides whether the machine runs: the controller, or a technician who has it in hand.
pub type Control = automatic | kept_running | stopping

pub type Stage =
  | stopped
  | warming_up(until: Duration)
  | matching(Matcher)
  | closing(ordered_at: Timestamp)
  | withdrawing
  | closed(Duty)
  | opening
  | testing(ordered_at: Timestamp)  // its breaker is closing, with the engine stopped
  | ending_test
  | out_of_service

pub type Event =
  | started
  | refused(Attempt, Refusal)
  | gave_up
  | close_ordered(Attempt)
  | joined(took: Micros)
  | timed(took: Micros)
  | load_shared
  | unloading
  | reloading
  | kept_on  // it was needed again before a technician's stop had begun to unload it
  | open_ordered
  | opened
  | stopped
  | failed
  | tripped
  | withdrawn(Withdrawal)

// The loading that each sharing machine should have, and whether they all have it. `connected` is
// the capacity on the supply, and `staying` is what the other machines have of it and aren't
// about to give up.
pub data Share { loading: Loading, is_balanced: Bool, connected: Milliwatts, staying: Milliwatts }

pub type Unit {
  pub readonly rating: Rating,
  pub readonly stage: Stage = :stopped,
  pub readonly control: Control = :automatic,
  pub readonly meter: Meter,
  pub readonly delay: Delay = delay.unlearned,
  pub readonly event: Event? = none,  // what the latest step did
  trims: Trims = Trims {},
  steadiness: Steadiness,
}

pub fn Unit.new(rating: Rating) -> Unit {
  claim result.stage is :stopped and result.delay == delay.unlearned

  Unit { rating, meter: Meter(), steadiness: Steadiness() }
}

pub fn Unit.controls(self) -> Controls {
  Controls {
    runs: @stage is not (:stopped | :testing(_) | :ending_test | :out_of_service),
    closes_breaker: @stage is :closing(_) | :closed(_) | :testing(_),
    throttle: @trims.throttle,
    regulator: @trims.regulator,
  }
}

// Its breaker is closed, or on its way in or out.
pub fn Unit.is_engaged(self) -> Bool {
  claim if @controls().closes_breaker { result }

  @stage is :closing(_) | :withdrawing | :closed(_) | :opening or @is_under_test()
}

pub fn Unit.is_under_test(self) -> Bool { @stage is :testing(_) | :ending_test }

pub fn Unit.is_running_free(self) -> Bool { @stage is :warming_up(_) | :matching(_) }

pub fn Unit.is_sharing(self) -> Bool { @stage is :closed(:loading | :sharing) }

pub fn Unit.is_staying(self) -> Bool {
  // Only a machine that's running on the supply is counted on to carry load.
  claim if result {
    @stage is :closed(_) and @controls().runs and @controls().closes_breaker
  }

  @is_sharing() and @control is not :stopping
}

pub fn Unit.is_in_hand(self) -> Bool { @control is not :automatic }

// Whether the controller can rely on having it when it's needed.
pub fn Unit.is_in_service(self) -> Bool {
  if @is_in_hand() { @is_staying() } else { @stage is not :out_of_service }
}

pub fn Unit.disturbs_supply(self) -> Bool {
  @stage is :closing(_) | :withdrawing | :opening or @event is some(:unloading | :reloading)
}

// If this cycle ordered the breaker closed, that was allowed.
pub spec fn closed_safely(
  before: Unit,
  after: Unit,
  reading: MachineReading,
  supply: Supply,
) -> Bool {
  if before.controls().closes_breaker or not after.controls().closes_breaker { return true }
  if after.stage is :testing(_) {
    return supply.reads_dead() and supply.interlock is :vacant | :testing
  }

  after.stage is :closing(_)
    and after.meter.wave(supply.now) is some(wave)
    and may_close(wave, reading.terminals.voltage, after.delay, supply)
}

// A test is begun only by an order. It leaves the engine stopped and in the same hands, is no
// joining, and lasts until the breaker reads open. Its order to close stands only on a dead supply.
pub spec fn tested_safely(
  before: Unit,
  after: Unit,
  reading: MachineReading,
  is_dead: Bool,
) -> Bool {
  if not before.is_under_test() { return not after.is_under_test() }
  not after.controls().runs
    and after.control == before.control
    and after.event is none | some(:timed(_) | :withdrawn(_))
    and (after.is_under_test() or (after.stage is :stopped and reading.closed_at is none))
    and after.controls().closes_breaker
      == (before.controls().closes_breaker and reading.closed_at is none and is_dead)
}

// If the breaker is on its way to a live supply, this cycle's prediction still allows that.
pub spec fn stayed_in_step(after: Unit, reading: MachineReading, supply: Supply) -> Bool {
  :closing(ordered_at) = after.stage else return true
  if supply.reads_dead() { return true }
  voltage_gap = reading.terminals.voltage - supply.voltage
  elapsed = meter.micros_between(ordered_at, supply.now)
  after.meter.wave(supply.now) is some(wave)
    and supply.wave is some(live)
    and still_in_step(wave, live, voltage_gap, after.delay, elapsed, supply.nominal)
}

// This cycle took a healthy machine off the supply.
pub spec fn shut_down(before: Unit, after: Unit, reading: MachineReading) -> Bool {
  before.stage is :closed(_) and not after.controls().closes_breaker and not reading.has_failed
}

// If this cycle opened a healthy machine's breaker, the machine carried at most 5% of its rating,
// and those that stay can carry all that's needed.
pub spec fn opened_safely(
  before: Unit,
  after: Unit,
  reading: MachineReading,
  need: Int,
  staying: Int,
) -> Bool {
  if not before.controls().closes_breaker or after.controls().closes_breaker { return true }
  if reading.has_failed { return true }
  if before.stage is :closing(_) { return reading.closed_at is none }   // The order is withdrawn.
  if before.stage is :testing(_) { return not before.controls().runs }  // It has nothing to unload.
  reading.output.real.abs() * 20 <= before.rating
    and reading.output.reactive.abs() * 20 <= before.rating
    and need <= staying
}

// If this cycle stopped a healthy engine, its breaker had been ordered open, and really was open.
pub spec fn stopped_safely(before: Unit, after: Unit, reading: MachineReading) -> Bool {
  if not before.controls().runs or after.controls().runs or reading.has_failed { return true }
  reading.closed_at is none
    and not before.controls().closes_breaker
    and not after.controls().closes_breaker
}

// The believed delay changes just when the contacts are seen to have met, by the time that they
// took from the cycle of the order.
pub spec fn timed_breaker(
  before: Unit,
  after: Unit,
  reading: MachineReading,
  now: Timestamp,
) -> Bool {
  :closing(ordered_at) | :testing(ordered_at) = before.stage
    else return after.delay == before.delay
      and (after.stage is not (:closing(_) | :testing(_)) or after.stage == :closing(now))

  closed_at = reading.closed_at
    else return after.delay == before.delay
      and (after.stage == before.stage or after.stage is :withdrawing | :ending_test)

  (if before.is_under_test() { after.stage is :ending_test } else { after.stage is :closed(_) })
    and after.delay
      == before.delay.after_timing(Micros(meter.micros_between(ordered_at, closed_at)))
}

// Each change in the breaker's order, each joining, leaving and test, and each stage of a load
// transfer makes its event, and nothing else makes that event.
pub spec fn reported_changes(before: Unit, after: Unit, reading: MachineReading) -> Bool {
  was_ordered = before.controls().closes_breaker
  is_ordered = after.controls().closes_breaker
  was_on = before.stage is :closed(_)
  was_unloading = before.stage is :closed(:unloading)
  is_unloading = after.stage is :closed(:unloading)
  is_timed = before.stage is :testing(_) and reading.closed_at is not none
  (after.event is some(:close_ordered(_))) == (not was_ordered and is_ordered)
    and (after.event is some(:withdrawn(_)))
      == (was_ordered and not was_on and not is_ordered and not is_timed)
    and (after.event is some(:timed(_))) == is_timed
    and (after.event is some(:open_ordered)) == shut_down(before, after, reading)
    and (after.event is some(:tripped)) == (was_on and reading.has_failed)
    and (after.event is some(:joined(_))) == (not was_on and after.stage is :closed(_))
    and (after.event is some(:opened)) == (before.stage is :opening and reading.closed_at is none)
    // Only a machine that has joined can leave.
    and (after.stage is not :opening or was_on or before.stage is :opening)
    and (after.event is some(:unloading)) == (not was_unloading and is_unloading)
    and (after.event is some(:reloading)) == (was_unloading and after.is_staying())
    and (after.event is some(:load_shared))
      == (before.stage is not :closed(:sharing) and after.stage is :closed(:sharing))
}

// A machine that the controller goes on matching makes a refusal's event just when it tried to
// close.
pub spec fn reported_refusal(
  before: Unit,
  after: Unit,
  reading: MachineReading,
  supply: Supply,
) -> Bool {
  (after.event is some(:refused(_, _)))
    == (before.stage is :matching(matcher)
      and not before.is_in_hand()
      and after.stage is :matching(_)
      and reading.closed_at is none
      and after.meter.wave(supply.now) is some(wave)
      and matcher.tries(wave, after.delay, supply))
}

// The controller doesn't start, match, close or give up on a machine in hand, and releases it only
// for a technician's stop.
pub spec fn kept_hands_off(before: Unit, after: Unit, reading: MachineReading) -> Bool {
  if not before.is_in_hand() { return not after.is_in_hand() }
  (was, controls) = (before.controls(), after.controls())
  is_released = (was.runs and not controls.runs)
    or shut_down(before, after, reading)
    or (before.is_sharing() and not after.is_sharing())
  after.is_in_hand()
    and (before.control is :stopping or after.control is :kept_running)
    and (was.runs or not controls.runs)
    and (was.closes_breaker or not controls.closes_breaker)
    and (before.stage is :closed(_) or after.trims == before.trims)
    and (not is_released or before.control is :stopping or reading.has_failed)
}

// Call this first in each cycle.
pub fn Unit.measure(edit self, reading: MachineReading, nominal: Nominal) {
  claim meter.sampled(old @meter, @meter, reading.terminals, nominal)
  claim self == Unit { ..old self, meter: @meter, steadiness: @steadiness }

  @meter.sample(reading.terminals, nominal)
  if not @is_running_free() { @steadiness.forget() }
}

// Call this next, if the machine is running free. Even if it isn't in hand, a technician may take
// it and close it in one cycle.
pub fn Unit.watch_slip(edit self, supply: Supply) {
  claim self == Unit { ..old self, steadiness: @steadiness }

  if @meter.wave(supply.now) is some(wave) and supply.slip(wave) is some(slip) {
    @steadiness.record(slip)
  } else {
    @steadiness.forget()
  }
}

// Call this last in each cycle.
pub fn Unit.step(edit self, reading: MachineReading, supply: Supply, share: Share, cover: Cover) {
  claim @meter == old @meter
  claim timed_breaker(old self, self, reading, supply.now)
  claim closed_safely(old self, self, reading, supply)
  claim tested_safely(old self, self, reading, supply.reads_dead())
  claim stayed_in_step(self, reading, supply)
  claim opened_safely(old self, self, reading, cover.need, (old self).relied_on(share, cover))
  claim kept_hands_off(old self, self, reading)
  claim if (old self).is_staying() and not reading.has_failed and supply.interlock is not :steady {
    @is_staying()
  }

  claim if shut_down(old self, self, reading) { supply.interlock is :steady }
  claim if @is_engaged() { (old self).is_engaged() or @controls().closes_breaker }
  claim if @is_staying() { (old self).controls().closes_breaker }
  claim @rating == old @rating
  claim stopped_safely(old self, self, reading)
  claim reported_changes(old self, self, reading)
  claim reported_refusal(old self, self, reading, supply)

  @event = none
  match @stage {
    // A dead engine can't hand its load over, and would drag the others down.
    :closed(_) if reading.has_failed => @enter(:opening, :tripped)
    :stopped | :warming_up(_) | :matching(_) if reading.has_failed =>
      @enter(:out_of_service, :failed)

    // A breaker may be closed against its order. Stopping would make the engine a drag on the rest.
    :warming_up(_) | :matching(_) if reading.closed_at is not none => {}

    :stopped => if @call(cover) is :start {
      @start_engine(supply.uptime)
      @event = :started
    }
    :warming_up(_) | :matching(_) if @call(cover) is :release => @enter(:stopped, :stopped)
    :warming_up(until) => if supply.uptime >= until { @stage = :matching(Matcher(supply.uptime)) }
    :matching(_) => if not @is_in_hand() { @match_supply(reading, supply) }
    :closing(ordered_at) => if reading.closed_at is some(closed_at) {
      @enter(:closed(:loading), :joined(@time_stroke(ordered_at, closed_at)))
    } else {
      @review_order(supply.now -% ordered_at, reading, supply)
    }
    :withdrawing => if reading.closed_at is none { @stage = :matching(Matcher(supply.uptime)) }
    :closed(duty) => {
      target = if duty is :unloading { Loading {} } else { share.loading }
      actual = sharing.loading(reading.output, @rating)
      @trims.nudge(sharing.nudge(actual, target, supply), wiring.full_travel)
      if supply.interlock is :steady { @review_duty(duty, reading, share, cover) }
    }
    :opening => if reading.closed_at is none { @enter(:matching(Matcher(supply.uptime)), :opened) }
    :testing(ordered_at) => if reading.closed_at is some(closed_at) {
      @enter(:ending_test, :timed(@time_stroke(ordered_at, closed_at)))
    } else if not supply.is_dead() {
      @enter(:ending_test, :withdrawn(:supply_live))
    }
    :ending_test => if reading.closed_at is none { @stage = :stopped }
    :out_of_service => {}
  }
}

fn Unit.enter(edit self, stage: Stage, event: Event) { (@stage, @event) = (stage, event) }

fn Unit.call(self, cover: Cover) -> Call {
  match @control {
    :automatic => cover.call()
    :kept_running => :keep
    :stopping => :release
  }
}

// The controller counts on the machines that are listed earlier, and a technician on any.
pub fn Unit.relied_on(self, share: Share, cover: Cover) -> Milliwatts {
  if @is_in_hand() { share.staying } else { cover.staying }
}

fn Unit.start_engine(edit self, uptime: Duration) {
  (@stage, @trims) = (:warming_up(uptime + warm_up), Trims {})
}

// Learns from a stroke, and returns how long it took.
fn Unit.time_stroke(edit self, ordered_at: Timestamp, closed_at: Timestamp) -> Micros {
  took = closed_at -% ordered_at
  @delay = @delay.after_timing(took)
  took
}

fn Unit.match_supply(edit self, reading: MachineReading, supply: Supply) {
  wave = @meter.wave(supply.now)
  :matching(matcher) = edit @stage else panic("only a matching unit is matched")
  match matcher.step(edit @trims, wave, reading.terminals.voltage, @steadiness, @delay, supply) {
    :wait => {}
    :refuse(attempt, refusal) => @event = :refused(attempt, refusal)
    :close(attempt) => @enter(:closing(supply.now), :close_ordered(attempt))
    :give_up => @enter(:out_of_service, :gave_up)
  }
}

// Tripping a breaker cuts its stroke short.
fn Unit.review_order(edit self, elapsed: Micros, reading: MachineReading, supply: Supply) {
  wave = @meter.wave(supply.now)
  withdrawal = matcher.reason_to_withdraw(wave, reading.terminals.voltage, @delay, elapsed, supply)
  if withdrawal is some(reason) { @enter(:withdrawing, :withdrawn(reason)) }
}

fn Unit.review_duty(edit self, duty: Duty, reading: MachineReading, share: Share, cover: Cover) {
  // A technician's stop is off for good once the machines that stay aren't enough.
  is_stop_off = @control is :stopping and share.staying < cover.need
  if is_stop_off { @control = :kept_running }
  staying = @relied_on(share, cover)
  is_released = @call(cover) is :release
  match duty {
    :loading | :sharing if is_stop_off => @event = :kept_on
    :loading | :sharing if is_released => @enter(:closed(:unloading), :unloading)
    :loading => if share.is_balanced { @enter(:closed(:sharing), :load_shared) }
    :sharing => {}
    :unloading if not is_released => @enter(:closed(:loading), :reloading)
    :unloading => {
      // When every machine is shutting down, what's left drops onto those that haven't opened yet.
      others = if staying > 0 { staying } else { share.connected - @rating }
      if sharing.is_unloaded(reading.output, @rating, others) { @enter(:opening, :open_ordered) }
    }
  }
}
