import ./demand
import ./drawn { Minutes, Move, Percent, Scramble, Site }
import ./logbook { Line, Logbook, station_for }
import ./mains { Mains, each_mains }
import ./orders { Entry }

const three_machines =
  "name,kw,volts,hertz,breaker_ms\nA,40,400,50,90\nB,100,428,51.5,420\nC,60,400,50,200"

const two_peaks = "time,kw\n00:00,150\n00:04,150\n00:06,20\n00:14,20\n00:16,150"

// How a line should begin for each movement of a breaker, judging by the plant alone.
fn breaker_movements(take station: Station) -> List<Text> {
  var movements = List<Text>(), was_closed = List.filled(station.machines.size, false)
  while not station.is_finished() {
    station.step()
    for at, machine in station.machines {
      is_closed = station.plant.readings.machines[at].closed_at is not none
      if replace(edit was_closed[at], is_closed) == is_closed { continue }
      movements.push(
        if is_closed { "join      {machine.name}:" } else { "transfer  {machine.name}: off" }
      )
    }
  }

  movements
}

test "the log has every joining, transfer and refusal" (seed: u16) {
  station = station_for(three_machines, two_peaks, seed: seed)
  book = Logbook(station)
  lines = book.texts()
  movements = breaker_movements(station)
  shown = lines.filter(line => line.starts_with("join") or line.contains("off the supply"))
  expect movements.size == 10 and shown.size == 10
  for at, line in shown { expect line.starts_with(movements[at]) }

  expect book.summary.joinings.count == 5
    and lines.count(line => line.contains("has its share")) == 5
  expect book.summary.shutdowns == 5 and lines.count(line => line.contains(": unloading")) == 5
  expect book.summary.refusals == lines.count(line => line.starts_with("refuse"))
  expect lines.has("refuse    C: the supply is dead, but another machine has claimed it")
}

// What can be seen of one machine on the wires.
data Wires { is_ordered: Bool = false, is_closed: Bool = false }

// When a line is due and how it should begin, for each order and movement of a breaker.
fn lines_owed(take station: Station) -> List<Line> {
  var owed = List<Line>(), wires = List.filled(station.machines.size, Wires {})
  while not station.is_finished() {
    station.step()
    for at, machine in station.machines {
      reading = station.plant.readings.machines[at]
      is_ordered = station.panel.units[at].controls().closes_breaker
      is_closed = reading.closed_at is not none
      before = wires[at]
      is_dropped = before.is_ordered and not is_ordered
      wires[at] = Wires { is_ordered, is_closed }

      ms = station.time.ms()
      if not station.panel.units[at].controls().runs {
        // It's a test, which owes just one line.
        if is_closed and not before.is_closed {
          owed.push(Line { ms, text: "timed     {machine.name}:" })
        }

        continue
      }

      if is_ordered and not before.is_ordered {
        owed.push(Line { ms, text: "close     {machine.name}:" })
      }

      if is_closed and not before.is_closed {
        owed.push(Line { ms, text: "join      {machine.name}:" })
      }

      if is_dropped {
        kind = if not is_closed { "refuse" } else if reading.has_failed { "trip" } else { "open" }
        owed.push(Line { ms, text: "{kind.pad_end(10)}{machine.name}:" })
      }

      if before.is_closed and not is_closed {
        owed.push(Line { ms, text: "transfer  {machine.name}: off the supply" })
      }
    }
  }

  owed
}

fn is_order(line: Str) -> Bool { line.starts_with("order") }

fn is_about_a_breaker(line: Str) -> Bool {
  ["close", "join", "open", "trip", "timed"].any(kind => line.starts_with(kind))
    or line.contains("withdrawn")
    or line.contains("off the supply")
}

fn is_about_the_supply(line: Str) -> Bool {
  ["serve", "shed", "BLACKOUT"].any(kind => line.starts_with(kind))
}

fn Station.connected_ratings(self) -> Int {
  var total = 0
  for at, machine in @machines {
    if @plant.readings.machines[at].closed_at is not none { total += machine.rating() }
  }

  total
}

// At every moment, the latest of `lines` says whether the center has all that it wants.
fn check_supply_lines(take station: Station, lines: [Line]) {
  var read = 0, says_served: Bool? = none
  while not station.is_finished() {
    station.step()
    if lines.get(read) is some(line) and line.ms == station.time.ms() {
      says_served = line.text.starts_with("serve")
      read += 1
    }

    // A shortage ends with its demand, so its line doesn't stand for the next.
    if station.demand == 0 and says_served == false { says_served = none }

    // One cycle's ramp is at most 0.04% of the ratings.
    shortfall = station.demand - station.panel.load
    if shortfall * 2500 > station.connected_ratings() { expect says_served == false }
    if station.demand > 0 and shortfall <= 0 { expect says_served == true }
  }
}

fn check_log(station: Station) {
  lines = Logbook(station).lines()
  check_supply_lines(station, lines.filter(line => is_about_the_supply(line.text)))
  shown = lines.filter(line => is_about_a_breaker(line.text))
  owed = lines_owed(station)
  expect shown.size == owed.size
  for at, line in shown {
    expect line.ms == owed[at].ms and line.text.starts_with(owed[at].text)
  }

  // The last word on a machine before its breaker is ordered open is that it's unloading.
  for machine in station.machines {
    own = lines.filter(line => line.text.contains("  {machine.name}: ") and not is_order(line.text))
    for at, line in own {
      if line.text.starts_with("open") { expect own[at - 1].text.contains(": unloading") }
    }
  }
}

test "on any day, each order, movement of a breaker and shortage is logged in its own cycle" (
  site: Site,
  legs: [(Percent, Minutes); 3],
  seed: u16,
) {
  machines = site.machines()
  check_log(Station(machines, drawn.profile(machines, legs), site.nominal(), seed))
}

// Who has each machine is worked out from the log alone.
fn check_hands(lines: [Line], end: Duration) {
  var last_taken = Map<Text, Text>()  // the latest start or stop, for each machine in hand
  var granted = List<(Int, Text, Text)>()
  for Line { ms, text: line } in lines {
    [kind, name, verb, ..] = line.words().list() else continue
    if kind == "order" {
      if line.contains(" refused: ") { continue }
      if verb is "start" | "close" { granted.push((ms, name, verb)) }
      if verb is "start" | "stop" { last_taken[name] = verb }
      if verb == "auto" { _ = last_taken.swap_remove(name) }
    } else if granted.find((ms, name, kind)) is some(at) {
      _ = granted.remove(at)
    } else if last_taken.get(name) is some(taken) and ms < end.ms() {
      expect kind is not ("start" | "close") and not line.contains("can't be matched")
      expect kind != "refuse" or line.ends_with("withdrawn")
      if kind == "open" or verb == "unloading" { expect taken == "stop" }
    }
  }

  expect granted.all(order => order.2 == "start")  // A machine that's running isn't started.
}

test "in any drill, each order is answered once and on time, and the controller keeps its hands off" (
  site: Site,
  legs: [(Percent, Minutes); 3],
  moves: [Move; 8],
  seed: u16,
) {
  profile = drawn.profile(site.machines(), legs)
  entries = site.orders(moves, profile)
  station = Station(site.machines(), profile, site.nominal(), seed, entries)
  check_log(station)
  lines = Logbook(station).lines()
  check_hands(lines, profile.end)

  answers = lines.filter(line => is_order(line.text))
  expect answers.size == entries.size
  for at, line in answers {
    expect line.text.starts_with("order     M{entries[at].machine}: ")
    expect 0 <= line.ms - entries[at].time.ms() <= 20
  }
}

test "each accepted test is timed once, and is no joining" (
  site: Site,
  legs: [(Percent, Minutes); 2],
  bursts: [[Scramble; 8]; 2],
  seed: u16,
) {
  profile = drawn.profile(site.machines(), legs)
  station = Station(site.machines(), profile, site.nominal(), seed, drawn.scramble(bursts))
  check_log(station)
  book = Logbook(station)
  check_hands(book.lines(), profile.end)
  lines = book.texts()
  expect book.summary.joinings.count == lines.count(line => line.starts_with("join"))
  for machine in station.machines {
    expect lines.count(line => line == "order     {machine.name}: test accepted")
      == lines.count(line => line.starts_with("timed     {machine.name}:"))
  }
}

test "without its looks and its refused orders, any drill has the same log" (
  site: Site,
  legs: [(Percent, Minutes); 3],
  moves: [Move; 8],
  seed: u16,
) {
  profile = drawn.profile(site.machines(), legs)
  entries = site.orders(moves, profile)
  var kept_entries = List<Entry>(), kept_lines = List<Line>(), answered = 0
  for line in Logbook(Station(site.machines(), profile, site.nominal(), seed, entries)).lines() {
    if is_order(line.text) {
      entry = entries[answered]
      answered += 1
      if entry.order is :look or line.text.contains(" refused: ") { continue }
      kept_entries.push(entry)
    }

    kept_lines.push(line)
  }

  expect Logbook(Station(site.machines(), profile, site.nominal(), seed, kept_entries)).lines()
    == kept_lines
}

// The load comes only after two minutes, so until then a live supply holds exactly 50 Hz.
fn refusal_times(machines: Str) -> List<Int> {
  profile = "time,kw\n00:00,0\n00:02,0\n00:03,50"
  lines = Logbook(station_for("name,kw,volts,hertz,breaker_ms\n{machines}", profile)).lines()
  lines.filter(line => line.text.starts_with("refuse    X:")).map(line => line.ms)
}

test "a machine that can't claim a dead supply is refused in the log every 5 s until it's retired" {
  // It warms up for 10 s and first tries 1 s later. Its regulator then sits at its stop for 60 s.
  expect refusal_times("X,100,480,50,90") == List.filled_by(12, at => 11_020 + at * 5000)
}

test "a machine that slips past a live supply is refused at the first alignment after each pause" {
  // At its stop it runs at 49.5 Hz, so the waves align every 2 s.
  times = refusal_times("A,10,400,50,90\nX,100,400,45,90").filter(ms => 30_000 <= ms < 66_000)
  expect times.size == 6
  for at in 1..times.size { expect (times[at] - times[at - 1] - 6000).abs() <= 100 }
}

test "demand above the capacity is logged, and counted as unserved" {
  machines = "name,kw,volts,hertz,breaker_ms\nA,60,400,50,90"
  book = Logbook(station_for(machines, "time,kw\n00:00,0\n00:02,0\n00:12,120\n00:22,0"))
  lines = book.texts()
  expect lines.has("shed      demand has outrun the machines on the supply, at 60.0 kW")
  expect (book.summary.demanded_kwh - 20.0).abs() < 0.01
    and (book.summary.unserved_kwh - 5.0).abs() < 0.01
}

test "demand that's never met at all is logged as shed, once" {
  // The machine is too small, or has failed before the demand comes.
  (machine, profile) = each(
    ("A,100,400,50,90,", "00:00,150\n00:03,150"),
    ("A,100,400,50,90,00:01", "00:00,0\n00:02,0\n00:03,50"),
  )
  machines = "name,kw,volts,hertz,breaker_ms,fails_at\n{machine}"
  lines = Logbook(station_for(machines, "time,kw\n{profile}")).texts()
  expect lines.count(line => line.starts_with("shed")) == 1
}

test "with no machine to meet it, each spell of demand is logged as shed as it begins" (
  legs: [(Bool, Minutes); 6],
  mains: Mains,
) {
  var rows = "time,kw", starts = List<Int>(), minute = 0
  for at, (is_wanted, minutes) in legs {
    rows.add("\n00:{minute.zero_pad(2)},{if is_wanted { 50 } else { 0 }}")
    if is_wanted and at == 0 { starts.push(0) }
    if not is_wanted and legs.get(at + 1) is some((true, _)) { starts.push(minute * 60_000) }
    minute += minutes
  }

  machines = "name,kw,volts,hertz,breaker_ms,fails_at\nA,100,400,50,90,00:00"
  station = station_for(machines, rows, mains: mains)
  lines = Logbook(station).lines().filter(line => is_about_the_supply(line.text))
  expect lines.size == starts.size
  for at, line in lines {
    expect line.text.starts_with("shed") and 0 < line.ms - starts[at] <= 20
  }
}

test "demand that begins in any cycle from a trip to its blackout is logged as shed, once" {
  // The slower the demand rises, the later it reaches its first milliwatt.
  machines = "name,kw,volts,hertz,breaker_ms,fails_at\nA,100,400,50,90,00:03"
  profile = "time,kw\n00:00,0\n00:03,0\n00:07,0.{each(2..=12).zero_pad(3)}"
  lines = Logbook(station_for(machines, profile)).texts()
  expect lines.count(line => line.starts_with("shed")) == 1
}

test "demand that rises just under the ramp's limit isn't logged as shed" {
  machines = "name,kw,volts,hertz,breaker_ms\nA,100,400,60,90"
  lines =
    Logbook(station_for(machines, "time,kw\n00:00,0\n00:02,0\n00:03,119", mains: :sixty)).texts()
  expect lines.filter(line => line.starts_with("shed"))
    == ["shed      demand has outrun the machines on the supply, at 100.0 kW"]
}

test "a steady rise in demand is logged as shed once at most, and only if it's too fast" {
  // The ramp's limit is 120% of the rating in a minute.
  (rating, per_mille) = (each(1, 37, 10_000), each(600, 1176, 1190, 1200, 1201, 1210, 1230, 2000))
  machines = "name,kw,volts,hertz,breaker_ms\nA,{rating},400,55,90"
  top = demand.Kilowatts.units(rating * per_mille)
  profile = "time,kw\n00:00,0\n00:01,0\n00:02,{top}"

  // After 01:45, even the demand that's followed comes near the rating.
  lines = Logbook(station_for(machines, profile, mains: each_mains())).lines()
  sheds = lines.count(line => line.ms < 105_000 and line.text.starts_with("shed"))
  if per_mille == 1200 {
    expect sheds <= 1  // Rounding decides.
  } else {
    expect sheds == if per_mille < 1200 { 0 } else { 1 }
  }
}

const failing = "name,kw,volts,hertz,breaker_ms,fails_at\nA,100,400,50,90,00:03\nB,100,410,51,300,"

test "a lone engine's failure is a blackout, and the next machine claims the dead supply" {
  book = Logbook(station_for(failing, "time,kw\n00:00,50\n00:06,50"))
  lines = book.texts()
  expect book.summary.trips == 1 and book.summary.blackouts == 1
  expect lines.has("BLACKOUT  no machine is left on the supply")
  expect lines.has("close     B: claims the dead supply")
}

test "the supply survives a failure beside another machine, by shedding load" {
  book = Logbook(station_for(failing, "time,kw\n00:00,150\n00:06,150"))
  lines = book.texts()
  expect book.summary.trips == 1 and book.summary.blackouts == 0
  expect lines.has("shed      demand has outrun the machines on the supply, at 100.0 kW")
}

test "a machine whose order is withdrawn isn't logged as leaving the supply" {
  machines = "name,kw,volts,hertz,breaker_ms,fails_at\nA,100,400,50,90,00:01\nB,100,400,50,500,"
  lines = Logbook(station_for(machines, "time,kw\n00:00,70\n00:05,70\n00:06,90")).texts()
  expect lines.has("refuse    B: an engine has failed, so the order to close is withdrawn")
  expect lines.count(line => line.starts_with("join      B:")) == 1
  expect lines.count(line => line.starts_with("transfer  B: off the supply")) == 1
}

test "a machine joins in step, though the demand turns round just before its first order" {
  machines = "name,kw,volts,hertz,breaker_ms,droop_percent\nA,100,400,60,90,8\nB,100,400,60,500,4"
  profile = "time,kw\n00:00,80\n00:01,0\n00:02,80\n00:05,75\n00:06,83"
  book = Logbook(station_for(machines, profile, mains: :sixty, seed: 66))
  lines = book.texts()
  expect lines.any(line => line.ends_with("°, limit 5°, so the order to close is withdrawn"))
  expect book.summary.joinings.count == 2 and book.summary.joinings.worst_degrees <= 10.0
}

test "a machine that's within the limits isn't retired while it waits for its turn" {
  // With its regulator at the stop, each of these is at 409.5 V.
  high = ["B", "C", "D", "E"].map(name => "{name},100,455,50,90").join("\n")
  machines = "name,kw,volts,hertz,breaker_ms\nA,100,400,50,90\n{high}"
  summary = Logbook(station_for(machines, "time,kw\n00:00,450\n00:03,450", seed: 22)).summary
  expect summary.joinings.count == 5
}

const called_twice = "time,kw\n00:00,130\n00:05,130\n00:06,40\n00:15,40\n00:16,130\n00:25,130"

test "a machine that can't reach the usual slip joins again once its breaker has been timed" {
  (mains, slow) = each((Mains.fifty, "45.5"), (Mains.sixty, "54.6"))
  machines = "name,kw,volts,hertz,breaker_ms\nA,100,400,{mains.hertz()},90\nB,100,400,{slow},200"
  lines = Logbook(station_for(machines, called_twice, mains: mains)).texts()
  expect lines.count(line => line.starts_with("join      B:")) == 2
  expect not lines.any(line => line.starts_with("retire"))
  expect lines.filter(line => line.starts_with("shed"))
    == ["shed      demand has outrun the machines on the supply, at 0.0 kW"]
}

test "a machine that can't catch up with the supply is retired" {
  machines = "name,kw,volts,hertz,breaker_ms\nA,100,400,50,90\nB,100,400,45,200"
  book = Logbook(station_for(machines, called_twice))
  lines = book.texts()
  expect lines.has("retire    B: it can't be matched to the supply, and is out of service")
  expect book.summary.joinings.count == 1
}

test "a day with no demand starts nothing and logs nothing" {
  expect Logbook(station_for(three_machines, "time,kw\n00:00,0\n00:10,0"))
    == Logbook { printed: [], summary: Summary {} }
}
