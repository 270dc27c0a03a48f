// Takes one machine through its sequence: start, match, close, share, unload, open and stop.
part obey, rules/unit

import ../wiring { Controls, Load, MachineReading, Micros, Milliwatts, Nominal, Rating, Timestamp }
import ./closing { Attempt, Refusal, Withdrawal, may_close, still_in_step }
import ./delay { Delay }
import ./dispatch { Call, Cover }
import ./manual { Denial, Order, Settings, View }
import ./matcher { Matcher, matching_travel }
import ./meter { Meter }
import ./sharing { Loading }
import ./steadiness { Steadiness }
import ./supply { Supply }
import ./synchronizer
import ./trims { Trims }

const warm_up = 10s

pub type Duty = loading | sharing | unloading

// Who decides whether the machine runs: the controller, or a technician who has it in hand.
pub type Mode = automatic | kept_running | stopping

pub type Stage =
  | stopped
  | warming_up(until: Duration)
  | standing_by(Matcher)  // warm and off the supply, and being matched unless it's in hand
  | closing(ordered_at: Timestamp)
  | withdrawing
  | closed(Duty)
  | opening
  | testing(ordered_at: Timestamp)  // its breaker is closing, with the engine stopped
  | ending_test
  | out_of_service

pub type Event =
  | started
  | refused(Attempt, Refusal)
  | gave_up
  | close_ordered(Attempt)
  | joined(took: Micros)
  | timed(took: Micros)
  | load_shared
  | unloading
  | reloading
  | kept_on  // it was needed again before a technician's stop had begun to unload it
  | open_ordered
  | opened
  | stopped
  | failed
  | tripped
  | withdrawn(Withdrawal)

// The loading that each sharing machine should have, and whether they all have it. `connected` is
// the capacity on the supply, and `staying` is what the other machines have of it and aren't
// about to give up.
pub data Share { loading: Loading, is_balanced: Bool, connected: Milliwatts, staying: Milliwatts }

pub type Unit {
  pub readonly rating: Rating,
  pub readonly stage: Stage = :stopped,
  pub readonly mode: Mode = :automatic,
  pub readonly meter: Meter,
  pub readonly delay: Delay = delay.unlearned,
  pub readonly event: Event? = none,  // what the latest step did
  trims: Trims = Trims {},
  steadiness: Steadiness,
}

pub fn Unit.new(rating: Rating) -> Unit {
  claim result.stage is :stopped and result.delay == delay.unlearned

  Unit { rating, meter: Meter(), steadiness: Steadiness() }
}

pub fn Unit.controls(self) -> Controls {
  Controls {
    runs: @stage is not (:stopped | :testing(_) | :ending_test | :out_of_service),
    closes_breaker: @stage is :closing(_) | :closed(_) | :testing(_),
    throttle: @trims.throttle,
    regulator: @trims.regulator,
  }
}

// Its breaker is closed, or on its way in or out.
pub fn Unit.is_engaged(self) -> Bool {
  claim if @controls().closes_breaker { result }

  @stage is :closing(_) | :withdrawing | :closed(_) | :opening or @is_under_test()
}

pub fn Unit.is_under_test(self) -> Bool { @stage is :testing(_) | :ending_test }

pub fn Unit.is_running_free(self) -> Bool { @stage is :warming_up(_) | :standing_by(_) }

pub fn Unit.is_sharing(self) -> Bool { @stage is :closed(:loading | :sharing) }

pub fn Unit.is_staying(self) -> Bool {
  // Only a machine that's running on the supply is counted on to carry load.
  claim if result {
    @stage is :closed(_) and @controls().runs and @controls().closes_breaker
  }

  @is_sharing() and @mode is not :stopping
}

pub fn Unit.is_in_hand(self) -> Bool { @mode is not :automatic }

// Whether the controller can rely on having it when it's needed.
pub fn Unit.is_in_service(self) -> Bool {
  if @is_in_hand() { @is_staying() } else { @stage is not :out_of_service }
}

pub fn Unit.disturbs_supply(self) -> Bool {
  @stage is :closing(_) | :withdrawing | :opening or @event is some(:unloading | :reloading)
}

// Call this first in each cycle.
pub fn Unit.measure(edit self, reading: MachineReading, nominal: Nominal) {
  claim meter.sampled(old @meter, @meter, reading.terminals, nominal)
  claim self == Unit { ..old self, meter: @meter, steadiness: @steadiness }

  @meter.sample(reading.terminals, nominal)
  if not @is_running_free() { @steadiness.forget() }
}

// Call this next, if the machine is running free. Even if it isn't in hand, a technician may take
// it and close it in one cycle.
pub fn Unit.watch_slip(edit self, supply: Supply) {
  claim self == Unit { ..old self, steadiness: @steadiness }

  if @meter.wave(supply.now) is some(wave) and supply.slip(wave) is some(slip) {
    @steadiness.record(slip)
  } else {
    @steadiness.forget()
  }
}

// Call this last in each cycle.
pub fn Unit.step(edit self, reading: MachineReading, supply: Supply, share: Share, cover: Cover) {
  claim @meter == old @meter
  claim timed_breaker(old self, self, reading, supply.now)
  claim closed_safely(old self, self, reading, supply)
  claim tested_safely(old self, self, reading, supply.reads_dead())
  claim stayed_in_step(self, reading, supply)
  claim opened_safely(old self, self, reading, cover.need, (old self).relied_on(share, cover))
  claim kept_hands_off(old self, self, reading)
  claim if (old self).is_staying() and not reading.has_failed and supply.interlock is not :steady {
    @is_staying()
  }

  claim if shut_down(old self, self, reading) { supply.interlock is :steady }
  claim if @is_engaged() { (old self).is_engaged() or @controls().closes_breaker }
  claim if @is_staying() { (old self).controls().closes_breaker }
  claim @rating == old @rating
  claim stopped_safely(old self, self, reading)
  claim reported_changes(old self, self, reading)
  claim reported_refusal(old self, self, reading, supply)

  @event = none
  match @stage {
    // A dead engine can't hand its load over, and would drag the others down.
    :closed(_) if reading.has_failed => @enter(:opening, :tripped)
    :stopped | :warming_up(_) | :standing_by(_) if reading.has_failed =>
      @enter(:out_of_service, :failed)

    // A breaker may be closed against its order. Stopping would make the engine a drag on the rest.
    :warming_up(_) | :standing_by(_) if reading.closed_at is not none => {}

    :stopped => if @call(cover) is :start {
      @start_engine(supply.uptime)
      @event = :started
    }
    :warming_up(_) | :standing_by(_) if @call(cover) is :release => @enter(:stopped, :stopped)
    :warming_up(until) => if supply.uptime >= until {
      @stage = :standing_by(Matcher(supply.uptime))
    }
    :standing_by(_) => if not @is_in_hand() { @match_supply(reading, supply) }
    :closing(ordered_at) => if reading.closed_at is some(closed_at) {
      @enter(:closed(:loading), :joined(@time_stroke(ordered_at, closed_at)))
    } else {
      @review_order(supply.now -% ordered_at, reading, supply)
    }
    :withdrawing => if reading.closed_at is none { @stage = :standing_by(Matcher(supply.uptime)) }
    :closed(duty) => {
      target = if duty is :unloading { Loading {} } else { share.loading }
      actual = sharing.loading(reading.output, @rating)
      @trims.nudge(sharing.nudge(actual, target, supply), wiring.full_travel)
      if supply.interlock is :steady { @review_duty(duty, reading, share, cover) }
    }
    :opening => if reading.closed_at is none {
      @enter(:standing_by(Matcher(supply.uptime)), :opened)
    }
    :testing(ordered_at) => if reading.closed_at is some(closed_at) {
      @enter(:ending_test, :timed(@time_stroke(ordered_at, closed_at)))
    } else if not supply.is_dead() {
      @enter(:ending_test, :withdrawn(:supply_live))
    }
    :ending_test => if reading.closed_at is none { @stage = :stopped }
    :out_of_service => {}
  }
}

fn Unit.enter(edit self, stage: Stage, event: Event) { (@stage, @event) = (stage, event) }

fn Unit.call(self, cover: Cover) -> Call {
  match @mode {
    :automatic => cover.call()
    :kept_running => :keep
    :stopping => :release
  }
}

// The controller counts on the machines that are listed earlier, and a technician on any.
pub fn Unit.relied_on(self, share: Share, cover: Cover) -> Milliwatts {
  if @is_in_hand() { share.staying } else { cover.staying }
}

fn Unit.start_engine(edit self, uptime: Duration) {
  (@stage, @trims) = (:warming_up(uptime + warm_up), Trims {})
}

// Learns from a stroke, and returns how long it took.
fn Unit.time_stroke(edit self, ordered_at: Timestamp, closed_at: Timestamp) -> Micros {
  took = closed_at -% ordered_at
  @delay = @delay.after_timing(took)
  took
}

fn Unit.match_supply(edit self, reading: MachineReading, supply: Supply) {
  wave = @meter.wave(supply.now)
  :standing_by(matcher) = edit @stage else panic("only a unit that's standing by is matched")
  match matcher.step(edit @trims, wave, reading.terminals.voltage, @steadiness, @delay, supply) {
    :wait => {}
    :refuse(attempt, refusal) => @event = :refused(attempt, refusal)
    :close(attempt) => @enter(:closing(supply.now), :close_ordered(attempt))
    :give_up => @enter(:out_of_service, :gave_up)
  }
}

// An order to close can be withdrawn until the contacts meet, which cuts the stroke short.
fn Unit.review_order(edit self, elapsed: Micros, reading: MachineReading, supply: Supply) {
  wave = @meter.wave(supply.now)
  withdrawal = closing.reason_to_withdraw(wave, reading.terminals.voltage, @delay, elapsed, supply)
  if withdrawal is some(reason) { @enter(:withdrawing, :withdrawn(reason)) }
}

fn Unit.review_duty(edit self, duty: Duty, reading: MachineReading, share: Share, cover: Cover) {
  // A technician's stop is off for good once the machines that stay aren't enough.
  is_stop_off = @mode is :stopping and share.staying < cover.need
  if is_stop_off { @mode = :kept_running }
  staying = @relied_on(share, cover)
  is_released = @call(cover) is :release
  match duty {
    :loading | :sharing if is_stop_off => @event = :kept_on
    :loading | :sharing if is_released => @enter(:closed(:unloading), :unloading)
    :loading => if share.is_balanced { @enter(:closed(:sharing), :load_shared) }
    :sharing => {}
    :unloading if not is_released => @enter(:closed(:loading), :reloading)
    :unloading => {
      // When every machine is shutting down, what's left drops onto those that haven't opened yet.
      others = if staying > 0 { staying } else { share.connected - @rating }
      if sharing.is_unloaded(reading.output, @rating, others) { @enter(:opening, :open_ordered) }
    }
  }
}
