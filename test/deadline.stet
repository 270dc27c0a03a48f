// Checks that even the slowest cycle of a large station ends long before the next one is due.
//
// A cycle's time includes the simulated plant's. The same day is run several times, and each cycle
// is judged by its quickest run, since the operating system may interrupt any one of them.
import /src/day_time { DayTime }
import /src/demand
import /src/ratings { Machine }
import /src/station { Station }
import /src/wiring { Nominal }

const machine_count = 100
const runs = 5
const nominal = Nominal { frequency: 60_000, voltage: 400_000 }

// This is a tenth of a cycle at 60 Hz.
const limit = 1666us

// The machines all start together, so that they all predict in the same cycles. Some can't be
// matched, some fail, and the rest join, share the load and shut down.
fn busy_station() -> Station {
  machines = List.filled_by(machine_count, at => Machine {
    name: "M{at}",
    kw: 100,
    volts: if at % 25 == 24 { 480 } else { 380 + at % 40 },
    hertz: ratings.Hertz.units(58_000 + 40 * at),
    breaker_ms: 20 + at * 37 % 480,
    fails_at: if at % 30 == 1 { DayTime { minute: 3 } } else { none },
  })

  Station(machines, demand.parse("time,kw\n00:00,9000\n00:10,9000"), nominal, 1)
}

// Returns each cycle's time.
fn time_cycles() -> List<Duration> {
  var station = busy_station(), times = List<Duration>(), joinings = 0
  while not station.is_finished() {
    started = Clock.monotonic()
    station.step()
    times.push(Clock.monotonic() - started)
    joinings += station.panel.units.count(unit => unit.event is some(:joined(_)))
  }

  if joinings < 90 {
    panic("too few machines joined for the day to be a busy one")
  }

  times
}

fn main() -> u8 {
  var quickest = time_cycles()
  for _ in 1..runs {
    for cycle, time in time_cycles() { quickest[cycle] = min(quickest[cycle], time) }
  }

  worst = quickest.max() else panic("a day has cycles")
  Console.print("the slowest of {quickest.size} cycles took {worst}, and the limit is {limit}")
  if worst <= limit { 0 } else { 1 }
}
