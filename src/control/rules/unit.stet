// The rules that one machine keeps in each cycle and for each order. Only claims use these.
part of unit

// If this cycle ordered the breaker closed, that was allowed.
pub spec fn closed_safely(
  before: Unit,
  after: Unit,
  reading: MachineReading,
  supply: Supply,
) -> Bool {
  if before.controls().closes_breaker or not after.controls().closes_breaker { return true }
  if after.stage is :testing(_) {
    return supply.reads_dead() and supply.interlock is :vacant | :testing
  }

  after.stage is :closing(_)
    and after.meter.wave(supply.now) is some(wave)
    and may_close(wave, reading.terminals.voltage, after.delay, supply)
}

// If the breaker is on its way to a live supply, this cycle's prediction still allows that.
pub spec fn stayed_in_step(after: Unit, reading: MachineReading, supply: Supply) -> Bool {
  :closing(ordered_at) = after.stage else return true
  if supply.reads_dead() { return true }
  voltage_gap = reading.terminals.voltage - supply.voltage
  elapsed = meter.micros_between(ordered_at, supply.now)
  after.meter.wave(supply.now) is some(wave)
    and supply.wave is some(live)
    and still_in_step(wave, live, voltage_gap, after.delay, elapsed, supply.nominal)
}

// The believed delay changes just when the contacts are seen to have met, by the time that they
// took from the cycle of the order.
pub spec fn timed_breaker(
  before: Unit,
  after: Unit,
  reading: MachineReading,
  now: Timestamp,
) -> Bool {
  :closing(ordered_at) | :testing(ordered_at) = before.stage
    else return after.delay == before.delay
      and (after.stage is not (:closing(_) | :testing(_)) or after.stage == :closing(now))

  closed_at = reading.closed_at
    else return after.delay == before.delay
      and (after.stage == before.stage or after.stage is :withdrawing | :ending_test)

  (if before.is_under_test() { after.stage is :ending_test } else { after.stage is :closed(_) })
    and after.delay
      == before.delay.after_timing(Micros(meter.micros_between(ordered_at, closed_at)))
}

// A test is begun only by an order. It leaves the engine stopped and in the same hands, is no
// joining, and lasts until the breaker reads open. Its order to close stands only on a dead supply.
pub spec fn tested_safely(
  before: Unit,
  after: Unit,
  reading: MachineReading,
  is_dead: Bool,
) -> Bool {
  if not before.is_under_test() { return not after.is_under_test() }
  not after.controls().runs
    and after.mode == before.mode
    and after.event is none | some(:timed(_) | :withdrawn(_))
    and (after.is_under_test() or (after.stage is :stopped and reading.closed_at is none))
    and after.controls().closes_breaker
      == (before.controls().closes_breaker and reading.closed_at is none and is_dead)
}

// This cycle took a healthy machine off the supply.
pub spec fn shut_down(before: Unit, after: Unit, reading: MachineReading) -> Bool {
  before.stage is :closed(_) and not after.controls().closes_breaker and not reading.has_failed
}

// If this cycle opened a healthy machine's breaker, the machine carried at most 5% of its rating,
// and those that stay can carry all that's needed.
pub spec fn opened_safely(
  before: Unit,
  after: Unit,
  reading: MachineReading,
  need: Int,
  staying: Int,
) -> Bool {
  if not before.controls().closes_breaker or after.controls().closes_breaker { return true }
  if reading.has_failed { return true }
  if before.stage is :closing(_) { return reading.closed_at is none }   // The order is withdrawn.
  if before.stage is :testing(_) { return not before.controls().runs }  // It has nothing to unload.
  reading.output.real.abs() * 20 <= before.rating
    and reading.output.reactive.abs() * 20 <= before.rating
    and need <= staying
}

// If this cycle stopped a healthy engine, its breaker had been ordered open, and really was open.
pub spec fn stopped_safely(before: Unit, after: Unit, reading: MachineReading) -> Bool {
  if not before.controls().runs or after.controls().runs or reading.has_failed { return true }
  reading.closed_at is none
    and not before.controls().closes_breaker
    and not after.controls().closes_breaker
}

// Each change in the breaker's order, each joining, leaving and test, and each stage of a load
// transfer makes its event, and nothing else makes that event.
pub spec fn reported_changes(before: Unit, after: Unit, reading: MachineReading) -> Bool {
  was_ordered = before.controls().closes_breaker
  is_ordered = after.controls().closes_breaker
  was_on = before.stage is :closed(_)
  was_unloading = before.stage is :closed(:unloading)
  is_unloading = after.stage is :closed(:unloading)
  is_timed = before.stage is :testing(_) and reading.closed_at is not none
  (after.event is some(:close_ordered(_))) == (not was_ordered and is_ordered)
    and (after.event is some(:withdrawn(_)))
      == (was_ordered and not was_on and not is_ordered and not is_timed)
    and (after.event is some(:timed(_))) == is_timed
    and (after.event is some(:open_ordered)) == shut_down(before, after, reading)
    and (after.event is some(:tripped)) == (was_on and reading.has_failed)
    and (after.event is some(:joined(_))) == (not was_on and after.stage is :closed(_))
    and (after.event is some(:opened)) == (before.stage is :opening and reading.closed_at is none)
    // Only a machine that has joined can leave.
    and (after.stage is not :opening or was_on or before.stage is :opening)
    and (after.event is some(:unloading)) == (not was_unloading and is_unloading)
    and (after.event is some(:reloading)) == (was_unloading and after.is_staying())
    and (after.event is some(:load_shared))
      == (before.stage is not :closed(:sharing) and after.stage is :closed(:sharing))
}

// A machine that the controller goes on matching makes a refusal's event just when it tried to
// close.
pub spec fn reported_refusal(
  before: Unit,
  after: Unit,
  reading: MachineReading,
  supply: Supply,
) -> Bool {
  (after.event is some(:refused(_, _)))
    == (before.stage is :standing_by(matcher)
      and not before.is_in_hand()
      and after.stage is :standing_by(_)
      and reading.closed_at is none
      and after.meter.wave(supply.now) is some(wave)
      and matcher.tries(wave, after.delay, supply))
}

// The controller doesn't start, match, close or give up on a machine in hand, and releases it only
// for a technician's stop.
pub spec fn kept_hands_off(before: Unit, after: Unit, reading: MachineReading) -> Bool {
  if not before.is_in_hand() { return not after.is_in_hand() }
  (was, controls) = (before.controls(), after.controls())
  is_released = (was.runs and not controls.runs)
    or shut_down(before, after, reading)
    or (before.is_sharing() and not after.is_sharing())
  after.is_in_hand()
    and (before.mode is :stopping or after.mode is :kept_running)
    and (was.runs or not controls.runs)
    and (was.closes_breaker or not controls.closes_breaker)
    and (before.stage is :closed(_) or after.trims == before.trims)
    and (not is_released or before.mode is :stopping or reading.has_failed)
}

// An engine starts, and a breaker is ordered closed, only for an accepted order that says so. Each
// of those but a test, and each stop, comes back as its event. No order opens a breaker or cuts a
// stroke short.
pub spec fn did_as_told(
  before: Unit,
  after: Unit,
  order: Order,
  answer: Answer,
  now: Timestamp,
) -> Bool {
  (was, controls) = (before.controls(), after.controls())
  starts = not was.runs and controls.runs
  tests = order is :test and answer is :accepted(_)
  closes = not was.closes_breaker and controls.closes_breaker and not tests
  (answer is :accepted(some(:started))) == starts
    and (answer is :accepted(some(:close_ordered(_)))) == closes
    and (answer is :accepted(some(:stopped))) == (was.runs and not controls.runs)
    and (not starts or (order is :start and after.is_in_hand()))
    and (not closes or (order is :close and before.is_in_hand() and after.stage == :closing(now)))
    and (not tests
      or (before.stage is :stopped and after == Unit { ..before, stage: :testing(now) }))
    and if before.is_engaged() {
      after.stage == before.stage
    } else {
      closes or tests or not after.is_engaged()
    }
    and (after.meter, after.delay, after.rating) == (before.meter, before.delay, before.rating)
}
