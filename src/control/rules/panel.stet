// The rules that the whole controller keeps, and the terms that they use. Only claims use these.
part of panel

// The supply as the rules see it. They judge the breakers for themselves, so any interlock will do.
spec fn Panel.seen_supply(self, readings: Readings) -> Supply {
  Supply {
    nominal: @nominal,
    now: readings.now,
    uptime: @uptime,
    voltage: readings.supply.voltage,
    wave: @meter.wave(readings.now),
    interlock: :steady,
  }
}

spec fn orders_close(before: Unit, after: Unit) -> Bool {
  not before.controls().closes_breaker and after.controls().closes_breaker
}

// The rule for closing, whoever orders it. The machine is in step with a live supply, or near
// nominal on a dead one. A dead one also has every breaker open, and no other on its way in.
spec fn Panel.may_close(self, at: Int, readings: Readings) -> Bool {
  supply = @seen_supply(readings)
  @units.get(at) is some(unit)
    and readings.machines.get(at) is some(reading)
    and unit.meter.wave(readings.now) is some(wave)
    and closing.suits_supply(wave, reading.terminals.voltage, unit.delay, supply)
    and (not supply.reads_dead() or (only_engaged(@units, at) and all_open(readings)))
}

// The rule for a test. A healthy machine is stopped, the supply is dead, and every breaker is open
// and at rest, but for others that are being tested.
spec fn Panel.may_test(self, at: Int, readings: Readings) -> Bool {
  @units.get(at)?.stage is some(:stopped)
    and readings.machines.get(at)?.has_failed == false
    and @nominal.reads_dead(readings.supply.voltage)
    and only_tests_engaged(@units)
    and only_tests_closed(@units, readings)
}

// The rule for a technician's stop on the supply. The machine is healthy, and the healthy ones that
// stay can carry both the peak and the connected load.
spec fn Panel.may_stop(self, at: Int, readings: Readings, demand: Demand) -> Bool {
  readings.machines.get(at)?.has_failed == false
    and max(demand.peak, @load) <= healthy_capacity_without(@units, at, readings)
}

// The rule for a normal shutdown. A healthy machine is taken off only once it's unloaded, and if
// those that stay can carry the peak. None of them has failed, and no load is shed for it.
spec fn shut_down_safely(before: Panel, after: Panel, readings: Readings, demand: Demand) -> Bool {
  every at, unit in after.units {
    before.units.get(at) is some(was)
      and readings.machines.get(at) is some(reading)
      and opened_safely(was, unit, reading, demand.peak, staying_capacity(after.units))
      and (not shut_down(was, unit, reading)
        or (none_staying_has_failed(after.units, readings)
          and after.load >= min(before.load, demand.now)))
  }
}

// The rules of a cycle that each machine keeps by itself, whatever the others do.
spec fn kept_unit_rules(
  before: Unit,
  after: Unit,
  reading: MachineReading,
  supply: Supply,
) -> Bool {
  after.meter == before.meter
    and stayed_in_step(after, reading, supply)
    and timed_breaker(before, after, reading, supply.now)
    and tested_safely(before, after, reading, supply.reads_dead())
    and stopped_safely(before, after, reading)
    and kept_hands_off(before, after, reading)
    and reported_changes(before, after, reading)
    and reported_refusal(before, after, reading, supply)
}

// Nothing changes on the wires, or in what the machine's next prediction rests on.
spec fn handed_back(before: Unit, after: Unit) -> Bool {
  (after.stage is :stopped or not after.is_in_hand())
    and (after.stage == before.stage
      or (before.stage is :standing_by(_) and after.stage is :standing_by(_)))
    and after.controls() == before.controls()
    and (after.meter, after.delay) == (before.meter, before.delay)
}

// The meter has taken in this cycle's reading of its own wire, and shows no wave if that's dead.
spec fn measured(
  before: Meter,
  after: Meter,
  sensor: Sensor,
  nominal: Nominal,
  now: Timestamp,
) -> Bool {
  meter.sampled(before, after, sensor, nominal)
    and (not nominal.reads_dead(sensor.voltage) or after.wave(now) is none)
}

pub spec fn staying_capacity(units: [Unit]) -> Int {
  units.sum(unit => if unit.is_staying() { unit.rating } else { 0 })
}

spec fn healthy_capacity_without(units: [Unit], leaving: Int, readings: Readings) -> Int {
  range_list(0, units.size).sum(at => {
    if at != leaving
        and readings.machines.get(at)?.has_failed == false
        and units.get(at) is some(unit)
        and unit.is_staying() {
      unit.rating
    } else {
      0
    }
  })
}

spec fn only_engaged(units: [Unit], at: Int) -> Bool {
  every other, unit in units { other == at or not unit.is_engaged() }
}

spec fn none_under_test(units: [Unit]) -> Bool {
  every unit in units { not unit.is_under_test() }
}

spec fn only_tests_engaged(units: [Unit]) -> Bool {
  every unit in units { unit.is_under_test() or not unit.is_engaged() }
}

spec fn only_tests_closed(units: [Unit], readings: Readings) -> Bool {
  every at, unit in units {
    unit.is_under_test() or readings.machines.get(at)?.closed_at is none
  }
}

spec fn all_open(readings: Readings) -> Bool {
  every machine in readings.machines { machine.closed_at is none }
}

spec fn none_staying_has_failed(units: [Unit], readings: Readings) -> Bool {
  every at, unit in units {
    not (unit.is_staying() and readings.machines.get(at)?.has_failed == true)
  }
}

spec fn none_closed_has_failed(units: [Unit], readings: Readings) -> Bool {
  every at, unit in units {
    unit.is_under_test()
      or not (unit.controls().closes_breaker and readings.machines.get(at)?.has_failed == true)
  }
}
