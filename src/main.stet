// instep MACHINES DEMAND [--orders FILE]
import cli
import io
import system
import ./day
import ./demand
import ./orders { Entry }
import ./ratings { Volts }
import ./station { Station }
import ./wiring { Millivolts, Nominal }

type SupplyHertz = Int where it == 50 or it == 60, "must be 50 or 60"

// Brings simulated generators into step through a day's demand, and logs what happens.
data Options {
  machines: cli.File,       // a CSV file with the columns name, kw, volts, hertz and breaker_ms
  demand: cli.File,         // a CSV file with the columns time and kw
  orders: cli.File?,        // a CSV file with the columns time, machine, order and amount
  hertz: SupplyHertz = 50,  // the supply's frequency, 50 or 60
  volts: Volts = 400,       // the supply's voltage
  seed: Int = 1,            // chooses the rotors' starting angles and the jitter
}

Options is cli.Cli { machines as "MACHINES", demand as "DEMAND" }

fn report_bad_file(file: cli.File, problem: Str) -> u8 {
  io.report(2, "instep: {file}: {system.unquoted_line(problem)}")
}

fn main() -> u8 {
  options = cli.read<Options>("instep") catch e { return cli.report(e) }
  (machines_text, demand_text) = (
    io.read_text(options.machines.path()),
    io.read_text(options.demand.path()),
  ) catch e {
    return io.report(2, "instep: {e}")
  }

  machines = ratings.parse(machines_text) catch e {
    return report_bad_file(options.machines, "{e}")
  }

  profile = demand.parse(demand_text) catch e { return report_bad_file(options.demand, "{e}") }

  var entries = List<Entry>()
  if options.orders is some(file) {
    text = io.read_text(file.path()) catch e { return io.report(2, "instep: {e}") }
    entries = orders.parse(text, machines, profile) catch e { return report_bad_file(file, "{e}") }
  }

  nominal = Nominal { frequency: options.hertz * 1000, voltage: Millivolts(options.volts * 1000) }
  station = Station(machines, profile, nominal, options.seed, entries)
  summary = day.run(station, line => Console.print(line))
  Console.print("\n{summary.text()}")
  0
}
