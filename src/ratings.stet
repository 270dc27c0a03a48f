// Reads the file of machine ratings.
import csv
import ./columns
import ./control/delay
import ./control/manual { Settings }
import ./day_time { DayTime }
import ./wiring { Millivolts, Rating }

type Name = Text
  where not it.is_blank() and not it.chars.any(c => c.is_unsafe_to_print()),
    "must be a printable name"

pub type Kilowatts = Decimal(3) where 1 <= it <= 10_000
pub type Volts = Int where 100 <= it <= 15_000
pub type Hertz = Decimal(3) where 45 <= it <= 65
pub type BreakerMs = Int where delay.shortest_ms <= it <= delay.longest_ms
pub type DroopPercent = Decimal(2) where 2 <= it <= 8

// The controller runs a machine by its `kw` alone, and has to measure or learn the rest. It's given
// `volts` and `hertz` only to answer a technician's order, by way of `settings`.
pub data Machine {
  name: Name,
  kw: Kilowatts,
  volts: Volts,  // with no load, before the regulator is nudged
  hertz: Hertz,  // with no load, before the throttle is nudged
  breaker_ms: BreakerMs,
  droop_percent: DroopPercent = 4,  // how much full load slows it
  fails_at: DayTime? = none,        // when its engine dies, for a drill
}

pub Machine is csv.Csv

pub type Problem = no_machines | repeated_name(Text)

pub Problem is Shown {
  fn text(self) -> Text {
    match self {
      :no_machines => "there are no machines"
      :repeated_name(name) => "two machines are named {name}"
    }
  }
}

pub fn Machine.rating(self) -> Rating { @kw.units * 1000 }

pub fn Machine.settings(self) -> Settings {
  Settings { frequency: @hertz.units, voltage: Millivolts(@volts * 1000) }
}

pub fn parse(text: Str) -> List<Machine> {
  machines = columns.decode<Machine>(text, optional: ["droop_percent", "fails_at"])
  if machines.is_empty() { fail Problem.no_machines }

  var names = Set<Text>()
  for machine in machines {
    if names.has(machine.name) { fail Problem.repeated_name(machine.name) }
    names.add(machine.name)
  }

  machines
}
