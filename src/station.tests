import ./day_time { DayTime }
import ./demand { Row }
import ./ratings { BreakerMs, DroopPercent, Kilowatts }

// Some of these are too far off to be matched.
type PerMille = Int where -100 <= it <= 120
type Percent = Int where 0 <= it <= 120
type Minutes = Int where 1 <= it <= 8

data Drawn {
  kw: Kilowatts,
  volts_off: PerMille,
  hertz_off: PerMille,
  breaker_ms: BreakerMs,
  droop_percent: DroopPercent,
  fails_after: Minutes?,
}

fn Drawn.machine(self) -> Machine {
  Machine {
    name: "A",
    kw: @kw,
    volts: 400 + 400 * @volts_off / 1000,
    hertz: ratings.Hertz.units(50_000 + 50 * @hertz_off),
    breaker_ms: @breaker_ms,
    droop_percent: @droop_percent,
    fails_at: @fails_after.map(minute => DayTime { minute }),
  }
}

// Each of `legs` is a demand, as a percentage of all the ratings, and the time until the next.
fn check_day(machines: [Machine], legs: [(Percent, Minutes)], seed: Int) {
  watts = machines.sum(machine => machine.kw.units)
  var rows = List<Row>(), minute = 0
  for (percent, minutes) in legs {
    rows.push(Row { time: DayTime { minute }, kw: demand.Kilowatts.units(watts * percent / 100) })
    minute += minutes
  }

  var station =
    Station(machines, Profile(rows), Nominal { frequency: 50_000, voltage: 400_000 }, seed)
  var has_tripped = false
  while not station.is_finished() {
    expect station.time < (minute + 10) * 1m
    station.step()
    for at, unit in station.panel.units {
      if unit.event is some(:tripped) { has_tripped = true }
      if unit.event is some(:joined(_)) and station.plant.contact_degrees(at) is some(degrees) {
        expect degrees.abs() <= 10.0
      }
    }

    if has_tripped { continue }
    expect station.change != :blackout
    if station.plant.is_live() { expect 49.0 <= station.plant.hertz() <= 51.0 }
  }
}

test "on any day, machines join in step, and only a trip upsets the supply" (
  sets: [Drawn; 4],
  legs: [(Percent, Minutes); 5],
  seed: u16,
) {
  check_day(sets.map(set => set.machine()), legs, seed)
}

test "a machine that overshoots doesn't claim a dead supply as it sweeps through 50 Hz" {
  machine = Machine { name: "A", kw: 1, volts: 400, hertz: 53.8, breaker_ms: 20, droop_percent: 2 }
  check_day([machine], [(0, 4), (4, 1)], 0)
}
