// The whole controller. It runs once in each electrical cycle, in integers and without the heap.
part rules/panel, proofs/panel

import ../wiring {
  Demand, Load, MachineReading, Milliwatts, Nominal, Power, Rating, Readings, Sensor, Timestamp,
}
import ./closing
import ./dispatch { Cover }
import ./manual { Order, Settings }
import ./meter { Meter }
import ./sharing
import ./supply { Interlock, Supply }
import ./unit {
  Answer, Relief, Share, Unit, closed_safely, did_as_told, kept_hands_off, opened_safely,
  reported_changes, reported_refusal, shut_down, stayed_in_step, stopped_safely, tested_safely,
  timed_breaker,
}

// After a breaker moves or a transfer begins, the rotors swing for a moment.
const settling_time = 3s

pub type Panel {
  pub readonly units: List<Unit>,
  pub readonly load: Load = 0,  // how much of the demand is connected
  nominal: Nominal,
  meter: Meter,
  uptime: Duration = 0s,
  settled_at: Duration = 0s,
}
  // No machine is on the supply, or on its way in or out, while a stopped one's breaker is tested.
  claim none_under_test(@units) or only_tests_engaged(@units)

pub fn Panel.new(ratings: [Rating], nominal: Nominal) -> Panel {
  Panel { units: ratings.map(rating => Unit(rating)), nominal, meter: Meter() }
}

// Call this first in each cycle.
pub fn Panel.measure(edit self, readings: Readings) {
  require readings.machines.size == @units.size

  claim never allocates
  claim terminates
  claim @units.size == old @units.size

  claim measured(old @meter, @meter, readings.supply, @nominal, readings.now)
  claim every at, unit in @units {
    before = (old @units)[at]
    measured(before.meter, unit.meter, readings.machines[at].terminals, @nominal, readings.now)
      and (unit.stage, unit.mode, unit.delay) == (before.stage, before.mode, before.delay)
      and unit.controls() == before.controls()
  }

  @uptime += @nominal.cycle() * 1us
  @meter.sample(readings.supply, @nominal)
  var is_any_free = false
  for at, edit unit in @units {
    unit.measure(readings.machines[at], @nominal)
    if unit.is_running_free() { is_any_free = true }
  }

  // For most of a day, no machine has a slip to watch.
  if not is_any_free { return }
  supply = @supply(readings)
  for edit unit in @units {
    if unit.is_running_free() { unit.watch_slip(supply) }
  }
}

// Answers a technician's order to the machine at `at`. Call this between `measure` and `step`.
pub fn Panel.obey(
  edit self,
  at: Size,
  order: Order,
  own: Settings,
  readings: Readings,
  demand: Demand,
) -> Answer {
  require at < @units.size, readings.machines.size == @units.size

  claim never allocates
  claim terminates

  // A refused order or a look changes nothing, and any other touches only its own machine.
  claim if result is not :accepted(_) or order is :look { identical(self, old self) }
  claim @units.size == old @units.size and @meter == old @meter and @load == old @load
  claim every other, unit in @units { other == at or unit == (old @units)[other] }
  claim did_as_told((old @units)[at], @units[at], order, result, readings.now)
  claim stopped_safely((old @units)[at], @units[at], readings.machines[at])

  claim if orders_close((old @units)[at], @units[at]) and order is not :test {
    @may_close(at, readings)
  }

  claim if order is :test {
    (result is :accepted(_)) == (old self).may_test(at, readings)
  }

  claim if order is :stop and @units[at].stage is :closed(_) {
    (result is :accepted(_)) == (old self).may_stop(at, readings, demand)
  }

  supply = @supply(readings)
  relief = Relief { need: @need(demand), staying: @staying_without(at, readings) }
  answer = @units[at].obey(order, own, readings.machines[at], supply, relief)

  // The interlock shuts at once, since another order or the controller may follow in this cycle.
  if answer is :accepted(some(:close_ordered(_))) { @settled_at = @uptime + settling_time }
  answer
}

// For the end of the day. A stopped machine is left alone, or it would be started just for the load
// bank.
pub fn Panel.hand_back_all(edit self) {
  claim never allocates
  claim terminates
  claim @units.size == old @units.size and @meter == old @meter
  claim every at, unit in @units { handed_back((old @units)[at], unit) }

  for edit unit in @units {
    if unit.stage is not :stopped { unit.hand_back(@uptime) }
  }
}

// Call this last in each cycle, with the same readings.
pub fn Panel.step(edit self, readings: Readings, demand: Demand) {
  require readings.machines.size == @units.size

  claim never allocates
  claim terminates
  claim @units.size == old @units.size and @meter == old @meter
  claim every at, unit in @units {
    kept_unit_rules((old @units)[at], unit, readings.machines[at], @seen_supply(readings))
  }

  claim every at, unit in @units {
    if orders_close((old @units)[at], unit) { @may_close(at, readings) }
  }

  claim shut_down_safely(old self, self, readings, demand)

  var supply = @supply(readings)
  var share = @share(readings)
  var cover = Cover { need: @need(demand) }, capacity = 0
  spec seen = @seen_supply(readings)
  for at in 0..@units.size {
    invariant totals_hold(@units, at, share, cover, capacity) and cover.need >= @load
    invariant failures_are_guarded(old @units, @units, at, readings, supply)
    invariant dead_supply_is_guarded(old @units, @units, at, readings, supply)
    invariant tests_are_guarded(old @units, @units, supply)
    invariant shutdowns_are_guarded(old @units, @units, at, readings, supply, share, cover)

    edit unit = @units[at]
    if unit.is_staying() { share.staying -= unit.rating }
    unit.step(readings.machines[at], supply, share, cover)
    prove kept_unit_rules((old @units)[at], unit, readings.machines[at], seen)  // for a quick proof

    // The interlock shuts at once, since the next unit may be ready in this same cycle.
    if unit.disturbs_supply() {
      if supply.interlock is not :upset { supply.interlock = :busy }
      @settled_at = @uptime + settling_time
    }

    if unit.is_in_service() { cover.in_service += unit.rating }
    if unit.is_staying() {
      cover.staying += unit.rating
      share.staying += unit.rating
    }

    if unit.stage is :closed(_) { capacity += unit.rating }
  }

  @load = dispatch.next_load(@load, demand.now, capacity, @nominal)
}

// Whether the next cycle could connect all of this demand.
pub fn Panel.can_catch_up(self, demand: Load) -> Bool {
  var capacity = 0
  for unit in @units {
    if unit.stage is :closed(_) { capacity += unit.rating }
  }

  dispatch.next_load(@load, demand, capacity, @nominal) >= demand
}

// The connected load may lag behind a falling demand, and has to be carried too.
fn Panel.need(self, demand: Demand) -> Load { max(demand.peak, @load) }

fn Panel.staying_without(self, leaving: Size, readings: Readings) -> Milliwatts {
  claim result == healthy_capacity_without(@units, leaving, readings)

  var total = 0
  for at, unit in @units {
    if at != leaving and unit.is_staying() and not readings.machines[at].has_failed {
      total += unit.rating
    }
  }

  total
}

fn Panel.supply(self, readings: Readings) -> Supply {
  Supply {
    nominal: @nominal,
    now: readings.now,
    uptime: @uptime,
    voltage: readings.supply.voltage,
    wave: @meter.wave(readings.now),
    interlock: @interlock(readings),
  }
}

fn Panel.interlock(self, readings: Readings) -> Interlock {
  require readings.machines.size == @units.size

  claim result is :upset or none_closed_has_failed(@units, readings)
  claim if result is :vacant {
    all_open(readings) and every unit in @units { not unit.is_engaged() }
  }

  claim (result is :vacant | :testing)
    == (only_tests_engaged(@units) and only_tests_closed(@units, readings))
  claim if result is :vacant | :steady { none_under_test(@units) }

  var is_testing = false, is_taken = false
  for at, unit in @units {
    reading = readings.machines[at]
    if unit.is_under_test() {
      is_testing = true
    } else if reading.has_failed and unit.controls().closes_breaker {
      return :upset
    } else if unit.is_engaged() or reading.closed_at is not none {
      is_taken = true
    }
  }

  if not is_taken {
    return if is_testing { :testing } else { :vacant }
  }

  if is_testing or @uptime < @settled_at { :busy } else { :steady }
}

fn Panel.share(self, readings: Readings) -> Share {
  claim result.staying == staying_capacity(@units)

  var total = Power {}, capacity = 0, connected = 0, staying = 0
  for at, unit in @units {
    total.real += readings.machines[at].output.real
    total.reactive += readings.machines[at].output.reactive
    if unit.is_sharing() { capacity += unit.rating }
    if unit.is_staying() { staying += unit.rating }
    if unit.stage is :closed(_) { connected += unit.rating }
  }

  loading = sharing.loading(total, capacity)
  for at, unit in @units {
    if unit.is_sharing()
        and not sharing.loading(readings.machines[at].output, unit.rating).is_near(loading) {
      return Share { loading, is_balanced: false, connected, staying }
    }
  }

  Share { loading, is_balanced: true, connected, staying }
}
