// Runs a day and reads its log back, for day.tests and drill.tests.
import ./day { Summary }
import ./demand
import ./mains { Mains }
import ./orders
import ./ratings
import ./station { Station }

// Takes the contents of the three files.
pub fn station_for(
  machines_csv: Str,
  demand_csv: Str,
  orders_csv: Str = "time,machine,order",
  mains: Mains = :fifty,
  seed: Int = 1,
) -> Station {
  machines = ratings.parse(machines_csv)
  profile = demand.parse(demand_csv)
  entries = orders.parse(orders_csv, machines, profile)
  Station(machines, profile, mains.nominal(), seed, entries)
}

pub data Logbook { printed: List<Text>, summary: Summary }

// A line of the log: its time since midnight, and what follows that.
pub data Line { ms: Int, text: Text }

pub fn Logbook.new(take station: Station) -> Logbook {
  var printed = List<Text>()
  summary = day.run(station, line => printed.push(line))
  Logbook { printed, summary }
}

pub fn Logbook.lines(self) -> List<Line> {
  @printed.map(line => {
    [hours, minutes, seconds, ms] = line[..12].replace(".", ":")
        .split(':')
        .filter_map(part => part.to_int())
      else panic("a line begins with its time")
    Line { ms: ((hours * 60 + minutes) * 60 + seconds) * 1000 + ms, text: line[14..] }
  })
}

// The lines without their times.
pub fn Logbook.texts(self) -> List<Text> { @lines().map(line => line.text) }
