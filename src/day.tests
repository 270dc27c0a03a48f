import ./demand
import ./ratings
import ./wiring { Nominal }

const three_machines =
  "name,kw,volts,hertz,breaker_ms\nA,40,400,50,90\nB,100,428,51.5,420\nC,60,400,50,200"

const two_peaks = "time,kw\n00:00,150\n00:04,150\n00:06,20\n00:14,20\n00:16,150"

fn station_for(machines: Str, profile: Str, seed: Int = 1) -> Station {
  Station(
    ratings.parse(machines),
    demand.parse(profile),
    Nominal { frequency: 50_000, voltage: 400_000 },
    seed,
  )
}

// The log's lines, without their times.
fn logged(take station: Station) -> (List<Text>, Summary) {
  var lines = List<Text>()
  summary = run(station, line => lines.push(line[14..]))
  (lines, summary)
}

// How a line should begin for each movement of a breaker, judging by the plant alone.
fn breaker_movements(take station: Station) -> List<Text> {
  var movements = List<Text>(), was_closed = List.filled(station.machines.size, false)
  while not station.is_finished() {
    station.step()
    for at, machine in station.machines {
      is_closed = station.plant.readings.machines[at].closed_at is not none
      if replace(edit was_closed[at], is_closed) == is_closed { continue }
      movements.push(
        if is_closed { "join      {machine.name}:" } else { "transfer  {machine.name}: off" }
      )
    }
  }

  movements
}

test "the log has every joining, transfer and refusal" (seed: u16) {
  station = station_for(three_machines, two_peaks, seed)
  (lines, summary) = logged(station)
  movements = breaker_movements(station)
  shown = lines.filter(line => line.starts_with("join") or line.contains("off the supply"))
  expect movements.size == 10 and shown.size == 10
  for at, line in shown { expect line.starts_with(movements[at]) }

  expect summary.joinings == 5 and lines.count(line => line.contains("has its share")) == 5
  expect summary.shutdowns == 5 and lines.count(line => line.contains(": unloading")) == 5
  expect summary.refusals == lines.count(line => line.starts_with("refuse"))
  expect lines.has("refuse    C: the supply is dead, but another machine has claimed it")
}

test "demand above the capacity is logged, and counted as unserved" {
  machines = "name,kw,volts,hertz,breaker_ms\nA,60,400,50,90"
  (lines, summary) = logged(station_for(machines, "time,kw\n00:00,0\n00:02,0\n00:12,120\n00:22,0"))
  expect lines.has("shed      demand has outrun the machines on the supply, at 60.0 kW")
  expect (summary.demanded_kwh - 20.0).abs() < 0.01 and (summary.unserved_kwh - 5.0).abs() < 0.01
}

const failing = "name,kw,volts,hertz,breaker_ms,fails_at\nA,100,400,50,90,00:03\nB,100,410,51,300,"

test "a lone engine's failure is a blackout, and the next machine claims the dead supply" {
  (lines, summary) = logged(station_for(failing, "time,kw\n00:00,50\n00:06,50"))
  expect summary.trips == 1 and summary.blackouts == 1
  expect lines.has("BLACKOUT  no machine is left on the supply")
  expect lines.has("close     B: claims the dead supply")
}

test "the supply survives a failure beside another machine, by shedding load" {
  (lines, summary) = logged(station_for(failing, "time,kw\n00:00,150\n00:06,150"))
  expect summary.trips == 1 and summary.blackouts == 0
  expect lines.has("shed      demand has outrun the machines on the supply, at 100.0 kW")
}

test "a day with no demand starts nothing and logs nothing" {
  expect logged(station_for(three_machines, "time,kw\n00:00,0\n00:10,0")) == ([], Summary {})
}
