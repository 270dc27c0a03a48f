// What holds as `Panel.step` goes round the machines. `before` is the units as the cycle found
// them, and the first `done` of `units` have had their turn.
part of panel

// The running totals are right, and what's staying is part of what's on the supply.
spec fn totals_hold(units: [Unit], done: Int, share: Share, cover: Cover, capacity: Int) -> Bool {
  0 <= done <= units.size
    and cover.staying == staying_capacity(units[..done])
    and share.staying == staying_capacity(units)
    and cover.staying <= capacity
}

// A failed engine upsets the interlock, so no shutdown relies on one.
spec fn failures_are_guarded(
  before: [Unit],
  units: [Unit],
  done: Int,
  readings: Readings,
  supply: Supply,
) -> Bool {
  supply.interlock is :upset
    or (none_closed_has_failed(before, readings) and every at in 0..done {
      not (units.get(at)?.is_staying() == true and readings.machines.get(at)?.has_failed == true)
    })
}

// A shutdown shuts the interlock, so the machines that it relies on can't leave after it.
spec fn shutdowns_are_guarded(
  before: [Unit],
  units: [Unit],
  done: Int,
  readings: Readings,
  supply: Supply,
  share: Share,
  cover: Cover,
) -> Bool {
  every at in 0..done {
    before.get(at) is some(was)
      and units.get(at) is some(unit)
      and readings.machines.get(at) is some(reading)
      and opened_safely(was, unit, reading, cover.need, share.staying)
      and (not shut_down(was, unit, reading) or supply.interlock is :busy)
  }
}

// A dead supply is vacant only until it's claimed, so no later machine claims it too.
spec fn dead_supply_is_guarded(
  before: [Unit],
  units: [Unit],
  done: Int,
  readings: Readings,
  supply: Supply,
) -> Bool {
  if supply.interlock is :vacant
      and not (all_open(readings) and every unit in units { not unit.is_engaged() }) {
    return false
  }

  every at in 0..done {
    if supply.reads_dead()
        and before.get(at) is some(was)
        and units.get(at) is some(unit)
        and orders_close(was, unit) {
      supply.interlock is :busy and only_engaged(units, at) and all_open(readings)
    }
  }
}

// While a breaker is tested, the interlock lets no other close.
spec fn tests_are_guarded(before: [Unit], units: [Unit], supply: Supply) -> Bool {
  if none_under_test(before) { return none_under_test(units) }
  supply.interlock is not (:vacant | :steady) and only_tests_engaged(units)
}
