import ./day_time { DayTime }
import ./drawn { Minutes, Move, Percent, Scramble, Site }
import ./mains { Mains, each_mains }
import ./ratings { DroopPercent }

const european = Mains.fifty.nominal()

// How long a trip may disturb the frequency and the voltage.
const recovery = 10s

fn Station.has_healthy_machine_on(self) -> Bool {
  for at, reading in @plant.readings.machines {
    if reading.closed_at is not none and not reading.has_failed and not @is_at_rest(at) {
      return true
    }
  }

  false
}

// Its engine is stopped, and there's no voltage at its terminals.
fn Station.is_at_rest(self, at: Size) -> Bool {
  not @panel.units[at].controls().runs and @plant.readings.machines[at].terminals.voltage == 0
}

fn check_day(
  machines: [Machine],
  legs: [(Percent, Minutes)],
  nominal: Nominal,
  seed: Int,
  entries: [Entry] = [],
) {
  var station = Station(machines, drawn.profile(machines, legs), nominal, seed, entries)
  deadline = (legs.sum(leg => leg.1) + 10) * 1m
  var recovered_at = 0s
  while not station.is_finished() {
    expect station.time < deadline
    was_carried = station.has_healthy_machine_on()
    station.step()
    for at, unit in station.panel.units {
      if not unit.controls().runs and station.plant.readings.machines[at].closed_at is not none {
        expect not station.plant.is_live()
      }

      if unit.event is some(:tripped) { recovered_at = station.time + recovery }
      if unit.event is some(:joined(_)) and station.plant.contact_degrees(at) is some(degrees) {
        expect degrees.abs() <= 10.0
      }
    }

    // A trip excuses a blackout only if no healthy machine was left on the supply.
    voltage = F64(station.plant.readings.supply.voltage) / F64(nominal.voltage)
    if was_carried and station.demand > 0 { expect station.change != :blackout and voltage >= 0.8 }
    if station.time < recovered_at { continue }

    expect station.change != :blackout
    if station.plant.is_live() {
      expect (station.plant.hertz() - F64(nominal.frequency) / 1000.0).abs() <= 1.0
      expect (voltage - 1.0).abs() <= 0.06
    }
  }
}

test "on any day, machines join in step, and only a trip upsets the supply" (
  site: Site,
  legs: [(Percent, Minutes); 5],
  seed: u16,
) {
  check_day(site.machines(), legs, site.nominal(), seed)
}

test "whatever technicians order, machines join in step, and only a trip upsets the supply" (
  site: Site,
  legs: [(Percent, Minutes); 4],
  moves: [Move; 12],
  seed: u16,
) {
  entries = site.orders(moves, drawn.profile(site.machines(), legs))
  check_day(site.machines(), legs, site.nominal(), seed, entries)
}

test "with breaker tests around the black start, machines join in step and the supply holds" (
  site: Site,
  legs: [(Percent, Minutes); 2],
  bursts: [[Scramble; 8]; 2],
  seed: u16,
) {
  check_day(site.machines(), legs, site.nominal(), seed, drawn.scramble(bursts))
}

test "a machine that overshoots doesn't claim a dead supply as it sweeps through 50 Hz" {
  machine = Machine { name: "A", kw: 1, volts: 400, hertz: 53.8, breaker_ms: 20, droop_percent: 2 }
  check_day([machine], [(0, 4), (4, 1)], european, 0)
}

const plain = Machine { name: "A", kw: 100, volts: 400, hertz: 50, breaker_ms: 100 }

test "a machine that the others drive as the load falls still holds the frequency on its own" {
  machines = [
    Machine { ..plain, kw: 10_000, droop_percent: 8 },
    Machine { ..plain, name: "B", kw: 2500, droop_percent: 2 },
    Machine { ..plain, name: "C", kw: 78, droop_percent: 2 },
  ]
  check_day(machines, [(110, 3), (110, 1)], european, 1)
}

test "a small machine that a trip leaves to take over from a large one holds the frequency" {
  machines = [
    Machine { ..plain, kw: 92, hertz: 46.45, droop_percent: 2.52 },
    Machine {
      ..plain,
      name: "B",
      kw: 10_000,
      droop_percent: 7.73,
      fails_at: DayTime { minute: 6 },
    },
    Machine { ..plain, name: "C", kw: 9297, droop_percent: 8, fails_at: DayTime { minute: 11 } },
    Machine { ..plain, name: "D", kw: 10_000, droop_percent: 4.48 },
  ]
  check_day(machines, [(20, 4), (83, 6), (104, 1), (0, 1), (0, 1)], european, 1)
}

test "in the last shutdown, a large machine doesn't leave a small one with a jolt" {
  machines = ratings.parse("""
    name,kw,volts,hertz,breaker_ms,droop_percent,fails_at
    A,43.042,14520,54.54,229,8,
    B,1,14835,58.08,20,7.82,00:06
    C,4163.448,15000,65,187,3.22,00:03
    D,400.494,15000,58.2,97,2,
    """)
  legs: [(Percent, Minutes); 5] = [(48, 8), (56, 4), (15, 8), (62, 8), (107, 1)]
  check_day(machines, legs, Mains.sixty.nominal(15_000), 10_757)
}

// The first machine may be anything that the file allows. The second suits the supply.
fn check_stand_in(first: Machine, volts: ratings.Volts, mains: Mains) {
  nominal = mains.nominal(volts)
  second = Machine { ..plain, name: "B", volts, hertz: mains.setting() }
  var station = Station([first, second], demand.parse("time,kw\n00:00,50\n00:10,50"), nominal, 1)
  while station.panel.load < station.demand or station.demand == 0 {
    expect station.time < 3m
    station.step()
  }
}

test "no machine keeps the center waiting for one that fits" (
  volts: ratings.Volts,
  hertz: ratings.Hertz,
  droop_percent: DroopPercent,
  supply_volts: ratings.Volts,
) {
  check_stand_in(Machine { ..plain, volts, hertz, droop_percent }, supply_volts, each_mains())
}

test "a machine whose voltage is too low for its timer doesn't keep the center waiting" {
  check_stand_in(plain, 11_000, :fifty)
}

data Sized { kw: ratings.Kilowatts, droop_percent: DroopPercent }
type Loading = Int where 1 <= it <= 100

fn check_handover(leaving: Sized, staying: Sized, percent: Loading, seed: Int) {
  machines = [("A", leaving), ("B", staying)].map(((name, set)) => {
    Machine { ..plain, name, kw: set.kw, droop_percent: set.droop_percent }
  })

  // B is called because A is in hand, and taken in hand itself before A is handed back.
  entries = [
    Entry { time: 0s, machine: 0, order: :stop },
    Entry { time: 1m, machine: 1, order: :start },
    Entry { time: 1m, machine: 0, order: :auto },
    Entry { time: 4m, machine: 0, order: :stop },
  ]
  load = demand.Kilowatts.units(staying.kw.units * percent / 100)
  var station =
    Station(machines, demand.parse("time,kw\n00:00,{load}\n00:10,{load}"), european, seed, entries)
  while station.time < 4m - 20ms { station.step() }
  expect station.panel.units.all(unit => unit.is_staying())
  while station.panel.units[0].stage is not :stopped {
    station.step()
    expect station.time < 8m and station.panel.load == station.demand
    expect (station.plant.hertz() - 50.0).abs() <= 1.0
    expect (Int(station.plant.readings.supply.voltage) - 400_000).abs() <= 24_000
  }
}

test "a technician's stop hands any load that the other machine is rated for over to it" (
  leaving: Sized,
  staying: Sized,
  percent: Loading,
  seed: u16,
) {
  check_handover(leaving, staying, percent, seed)
}

type Wait = Int where 0 <= it <= 300  // in milliseconds

// A claims the supply at 00:00:11 and leaves it at 00:02, by a trip or a normal shutdown. B runs at
// nominal, and is ordered closed in every cycle from `wait` after A's breaker is ordered open.
fn check_reclaim(breaker_ms: ratings.BreakerMs, wait: Wait, trips: Bool, mains: Mains, seed: Int) {
  tuned = Machine { ..plain, hertz: mains.setting(), breaker_ms }
  fails_at: DayTime? = if trips { DayTime { minute: 2 } } else { none }
  machines = [Machine { ..tuned, fails_at }, Machine { ..tuned, name: "B" }]
  leaves_at = if trips { 2m + 20ms } else { 2m + 3020ms }

  var entries: List<Entry> = [Entry { time: 0s, machine: 1, order: :start }]
  for from in [11s, leaves_at] {
    for ms in 0..1500 by 10 {
      time = from + ms * 1ms
      for machine in 0..2 { entries.push(Entry { time, machine, order: :look }) }
      if from == leaves_at and ms >= wait {
        entries.push(Entry { time, machine: 1, order: :close })
      }
    }
  }

  profile = demand.parse("time,kw\n00:00,20\n00:01,20\n00:02,0\n00:03,0")
  var station = Station(machines, profile, mains.nominal(), seed, entries)
  while station.time < leaves_at + 10s {
    was_running = station.panel.units.map(unit => unit.controls().runs)
    station.step()
    is_live = station.plant.is_live()
    if is_live {
      expect (station.plant.hertz() - F64(mains.hertz())).abs() <= 0.2
    }

    for reply in station.replies {
      :shown(view) = reply.answer else continue
      at = reply.entry.machine
      expect was_running[at]

      // A machine that's on the supply has no slip, and one that's off it runs at nominal.
      is_apart = is_live and station.plant.readings.machines[at].closed_at is none
      slip = if is_apart { F64(mains.hertz()) - station.plant.hertz() } else { 0.0 }
      expect (F64(view.slip) / 1000.0 - slip).abs() <= 0.03
    }
  }

  expect station.panel.units[1].stage is :closed(_)
}

test "however soon the supply is claimed again, it stays near nominal and every look is right" (
  breaker_ms: ratings.BreakerMs,
  wait: Wait,
  trips: Bool,
  seed: u16,
) {
  check_reclaim(breaker_ms, wait, trips, each_mains(), seed)
}

test "after the quickest claim, at any angles, the supply stays near nominal and looks are right" {
  check_reclaim(20, 0, each(false, true), each_mains(), each(0..40))
}
