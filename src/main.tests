// These tests run the real main on a simulated machine.
import csv
import server/scenarios { CommandResult, run_command, write_file }

fn with_tool(scene: fn()) {
  files: [(Str, [u8])] = [
    ("machines", "name,kw,volts,hertz,breaker_ms\nA,40,400,50,90\nB,100,428,51.5,420\n"),
    ("american", "name,kw,volts,hertz,breaker_ms\nA,100,480,60,90\n"),
    ("demand", "time,kw\n06:00,60\n06:03,60\n"),
    ("backward", "time,kw\n06:00,60\n05:00,60\n"),
  ]
  scenarios.run(main, autostart: false, files: files, scene)
}

test "a seed repeats its day, and another seed doesn't" with scenarios {
  with_tool(() => {
    first = run_command("machines demand --seed 7")
    expect first.exit_code == 0 and first.stdout.contains("\njoinings   2, ")
    expect run_command("machines demand --seed 7") == first
    expect run_command("machines demand --seed 8") != first
  })
}

test "a machine joins only the kind of supply that it was made for" with scenarios {
  with_tool(() => {
    expect run_command("american demand --hertz 60 --volts 480").stdout
      .contains("A: claims the dead supply")
    expect run_command("american demand").stdout.contains("the supply was never live")
  })
}

test "an option that's given twice takes its last value" with scenarios {
  with_tool(() => {
    expect run_command("machines demand --orders x --orders y").stderr.contains("\"y\"")
    expect run_command("machines demand --seed 7 --seed 8")
      == run_command("machines demand --seed 8")
  })
}

test "bad input is named, and nothing runs" with scenarios {
  with_tool(() => {
    expect run_command("machines x")
      == CommandResult { exit_code: 2, stderr: "instep: \"x\": no such file or folder\n" }
    expect run_command("machines backward") == CommandResult {
      exit_code: 2,
      stderr: "instep: backward: 05:00 isn't later than the row before it\n",
    }

    expect run_command("demand demand").stderr.starts_with("instep: demand: ")
    expect run_command("machines demand --hertz 55").stderr.contains("must be 50 or 60")
  })
}

const header = "name,kw,volts,hertz,breaker_ms"
const one_machine = "{header}\nA,100,400,50,90\n"
const five_minutes = "time,kw\n00:00,40\n00:05,40\n"

fn run_files(machines: Str, profile: Str) -> CommandResult {
  write_file("machines.csv", machines)
  write_file("demand.csv", profile)
  run_command("machines.csv demand.csv")
}

fn expect_refusal(outcome: CommandResult, file: Str, column: Str) {
  expect outcome.exit_code == 2 and outcome.stdout == ""
  expect outcome.stderr.starts_with("instep: {file}: ") and outcome.stderr.contains("\"{column}\"")
}

test "a column that isn't one of the machines' own is bad input" with scenarios {
  (machines, column) = each(
    ("{header},fail_at\nA,100,400,50,90,00:03\n", "fail_at"),
    ("{header},droop\nA,100,400,50,90,6\n", "droop"),
    ("{header},Droop_Percent\nA,100,400,50,90,6\n", "Droop_Percent"),
    ("{header},owner,serial\nA,100,400,50,90,,\n", "owner"),
    ("name,kw,volts,hz,breaker_ms\nA,100,400,50,90\n", "hz"),
  )
  with_tool(() => expect_refusal(run_files(machines, five_minutes), "machines.csv", column))
}

test "so is one that isn't the demand's own" with scenarios {
  (profile, column) = each(
    ("time,kw,kvar\n00:00,40,19\n00:05,40,19\n", "kvar"),
    ("time,kw,fails_at\n00:00,40,\n00:05,40,00:03\n", "fails_at"),
  )
  with_tool(() => expect_refusal(run_files(one_machine, profile), "demand.csv", column))
}

test "a name isn't trimmed of anything but spaces and tabs, and then skipped" with scenarios {
  (space, problem) = each(
    ("\n", "the quoted cell that begins on line 1 "),
    ("\r", "the quoted cell that begins on line 1 "),
    ("\u{c}", "the column \"fails_at"),
    ("\u{a0}", "the column \"fails_at"),
  )
  machines = "{header},\"fails_at{space}\"\nA,100,400,50,90,00:03\n"
  with_tool(() => {
    outcome = run_files(machines, five_minutes)
    expect outcome.exit_code == 2 and outcome.stderr.contains(problem)
  })
}

test "notes, spaces around a name and a column with no name change nothing" with scenarios {
  with_tool(() => {
    failure = run_files("{header},fails_at\nA,100,400,50,90,00:03\n", five_minutes)
    expect failure.exit_code == 0 and failure.stdout.contains("\nblackouts  1\n")
    expect failure == run_files(
      "name,notes,kw,volts,hertz,breaker_ms, fails_at \nA,\"on loan, leaks oil\",100,400,50,90,00:03\n",
      "notes,time,kw\nclinic opens,00:00,40\n,00:05,40\n",
    )

    plain = run_files(one_machine, five_minutes)
    expect plain.exit_code == 0 and plain.stdout.contains("\nblackouts  0\n")
    expect plain == run_files("{header},\nA,100,400,50,90,\n", "time,kw,\n00:00,40,\n00:05,40,\n")
    expect plain == run_files("{header}, , \nA,100,400,50,90, , \n", five_minutes)
  })
}

// A column to put in a file: where it goes, the spaces around its name, and whether it has text.
data Extra { heading: Heading, place: u8, before: Spaces, after: Spaces, is_filled: Bool }
type Spaces = Int where 0 <= it <= 2

// The first three are made from a column that one of the files has.
type Heading = known(Known) | capitalized(Known) | shortened(Known) | notes | nameless | other(Word)
type Known = name | kw | volts | hertz | breaker_ms | droop_percent | fails_at | time | notes
type Word = Text where it.size <= 20 and it.bytes.all(byte => byte is ' '..='~') and it == it.trim()

fn Heading.text(self) -> Text {
  match self {
    :known(known) => known.name
    :capitalized(known) => known.name[..1].upper_ascii() + known.name[1..]
    :shortened(known) => known.name[..known.name.size - 1]
    :notes => "notes"
    :nameless => ""
    :other(word) => word
  }
}

// Each of the file's own columns is there already, so any more with a name is one too many, apart
// from the first `notes`.
const full_machines = "{header},droop_percent,fails_at\nA,100,400,50,90,6,00:01\n"
const one_minute = "time,kw\n00:00,40\n00:01,40\n"

// Returns the file with those columns put in, and the first that it should be refused for.
fn with_extras(file: Str, extras: [Extra]) -> (Text, Text?) {
  var rows = csv.rows(file, ',')
  for extra in extras {
    at = extra.place % (rows[0].size + 1)
    heading = " ".repeat(extra.before) + extra.heading.text() + " ".repeat(extra.after)
    cell = if extra.is_filled { "a \"spare\", on loan" } else { "" }
    for line, edit row in rows {
      row.insert(at, if line == 0 { heading } else { cell })
    }
  }

  var allowed = csv.rows(file, ',')[0] + ["notes"], culprit: Text? = none
  for heading in rows[0] {
    if allowed.find(heading.trim()) is some(at) {
      _ = allowed.remove(at)
    } else if not heading.is_blank() and culprit is none {
      culprit = heading.trim()
    }
  }

  var writer = csv.Writer.for_programs(',')
  for row in rows { writer.write_row(row) }
  (writer.take_text(), culprit)
}

test "any more columns in either file are refused, unless they're nameless or one is notes" (
  extras: List<Extra>,
  is_in_demand: Bool,
) with scenarios {
  (text, culprit) = with_extras(if is_in_demand { one_minute } else { full_machines }, extras)
  with_tool(() => {
    outcome = if is_in_demand {
      run_files(full_machines, text)
    } else {
      run_files(text, one_minute)
    }

    if culprit is some(column) {
      expect_refusal(outcome, if is_in_demand { "demand.csv" } else { "machines.csv" }, column)
    } else {
      expect outcome.exit_code == 0 and outcome == run_files(full_machines, one_minute)
    }
  })
}

fn run_orders(machines: Str, profile: Str, given: Str, options: Str = "") -> CommandResult {
  write_file("machines.csv", machines)
  write_file("demand.csv", profile)
  write_file("orders.csv", given)
  run_command("machines.csv demand.csv --orders orders.csv {options}")
}

fn expect_drill(machines: Str, profile: Str, given: Str, log: Str, options: Str = "") {
  with_tool(() => {
    expect run_orders(machines, profile, given, options)
      == CommandResult { exit_code: 0, stdout: "{log}\n" }
  })
}

fn expect_day(machines: Str, profile: Str, log: Str) {
  with_tool(() => {
    expect run_files(machines, profile) == CommandResult { exit_code: 0, stdout: "{log}\n" }
  })
}

test "a bad file of orders is named, and nothing runs" with scenarios {
  with_tool(() => {
    outcome = run_orders(one_machine, five_minutes, "time,machine,order\n00:01,Perkins,start\n")
    expect_refusal(outcome, "orders.csv", "Perkins")
    expect run_command("machines demand --orders x")
      == CommandResult { exit_code: 2, stderr: "instep: \"x\": no such file or folder\n" }
  })
}

test "a file with no orders changes nothing" with scenarios {
  with_tool(() => {
    expect run_orders(one_machine, five_minutes, "time,machine,order\n")
      == run_files(one_machine, five_minutes)
  })
}

test "a machine in hand runs until it's handed back or its engine fails" with scenarios {
  machines = "name,kw,volts,hertz,breaker_ms,fails_at\nA,100,400,50,90,00:02\nB,60,400,50,200,\n"
  given = """
    time,machine,order
    00:00:30,B,start
    00:01,A,start
    00:01:30,B,auto
    00:03,A,start
    """
  log = """
    00:00:30.000  order     B: start accepted
    00:00:30.000  start     B: engine started
    00:01:00.000  order     A: start accepted
    00:01:00.000  start     A: engine started
    00:01:30.000  order     B: auto accepted
    00:01:30.000  stop      B: engine stopped
    00:02:00.020  retire    A: its engine has failed, and it's out of service
    00:03:00.000  order     A: start refused: it's out of service

    joinings   0, the worst 0.0° out of phase
    refusals   0
    shutdowns  0 normal, 0 tripped
    blackouts  0
    frequency  the supply was never live
    energy     0.0 kWh demanded, 0.0 kWh unserved
    debrief    A: orders 2, refused 1, joinings by hand 0, the worst 0.0° out of phase
    debrief    B: orders 2, refused 0, joinings by hand 0, the worst 0.0° out of phase
    """
  expect_drill(machines, "time,kw\n00:00,0\n00:05,0\n", given, log)
}

test "the last machine can't be stopped, and one that isn't in hand can't be nudged"
    with scenarios {
  given = """
    time,machine,order,amount
    00:00:05,A,speed,-1
    00:02,A,stop,
    """
  log = """
    00:00:00.020  start     A: engine started
    00:00:00.020  shed      demand has outrun the machines on the supply, at 0.0 kW
    00:00:05.000  order     A: speed -1.000 Hz refused: it isn't in hand
    00:00:11.020  close     A: claims the dead supply
    00:00:11.120  join      A: contacts met on a dead supply after 90.6 ms; learned delay 90.6 ms
    00:00:14.100  transfer  A: has its share; A 6.0 kW
    00:00:31.100  serve     the whole demand of 40.0 kW is connected
    00:02:00.000  order     A: stop refused: the machines that stay are rated for 0.0 kW, and 40.0 kW is needed
    00:05:20.000  transfer  A: unloading 0.0 kW to shut down
    00:05:23.000  open      A: unloaded to 0.0 kW, so its breaker is ordered open
    00:05:23.060  transfer  A: off the supply; no machine is left on it
    00:05:23.080  stop      A: engine stopped

    joinings   1, the worst 0.0° out of phase
    refusals   0
    shutdowns  1 normal, 0 tripped
    blackouts  0
    frequency  49.95 to 50.05 Hz
    energy     3.3 kWh demanded, 0.2 kWh unserved
    debrief    A: orders 2, refused 2, joinings by hand 0, the worst 0.0° out of phase
    """
  expect_drill(one_machine, "time,kw\n00:00,40\n00:05,40\n", given, log)
}

test "two machines are joined by hand" with scenarios {
  machines = "name,kw,volts,hertz,breaker_ms\nA,100,400,50,90\nB,60,400,50,200\n"
  given = """
    time,machine,order,amount
    00:00,A,start,
    00:00,B,start,
    00:00:01,B,speed,+0.04
    00:00:01,B,volts,4
    00:00:15,A,close,
    00:00:15,B,close,
    00:01:14.62,B,close,
    """
  log = """
    00:00:00.020  order     A: start accepted
    00:00:00.020  order     B: start accepted
    00:00:00.020  start     A: engine started
    00:00:00.020  start     B: engine started
    00:00:00.020  shed      demand has outrun the machines on the supply, at 0.0 kW
    00:00:01.000  order     B: speed +0.040 Hz accepted
    00:00:01.000  order     B: volts +4.0 V accepted
    00:00:15.000  order     A: close accepted
    00:00:15.000  order     B: close refused: the supply is dead, but another machine has claimed it
    00:00:15.000  close     A: claims the dead supply
    00:00:15.100  join      A: contacts met on a dead supply after 89.9 ms; learned delay 89.9 ms
    00:00:18.080  transfer  A: has its share; A 6.0 kW
    00:01:00.080  serve     the whole demand of 90.0 kW is connected
    00:01:14.620  order     B: close accepted
    00:01:14.620  close     B: ordered 260.0 ms early (guessed) at +4.0 V, +0.039 Hz, -0.1° [crossings 12.1 ms old]
    00:01:14.840  join      B: contacts met at -0.8° after 203.3 ms; learned delay 203.3 ms
    00:01:40.940  transfer  B: has its share; A 57.4 kW, B 32.6 kW
    00:05:06.260  transfer  B: unloading 26.3 kW to shut down
    00:05:14.580  open      B: unloaded to 3.0 kW, so its breaker is ordered open
    00:05:14.640  transfer  B: off the supply; A 42.9 kW
    00:05:14.660  stop      B: engine stopped
    00:05:36.260  transfer  A: unloading 0.0 kW to shut down
    00:05:39.260  open      A: unloaded to 0.0 kW, so its breaker is ordered open
    00:05:39.320  transfer  A: off the supply; no machine is left on it
    00:05:39.340  stop      A: engine stopped

    joinings   2, the worst 0.8° out of phase
    refusals   0
    shutdowns  2 normal, 0 tripped
    blackouts  0
    frequency  49.95 to 50.05 Hz
    energy     7.5 kWh demanded, 0.9 kWh unserved
    debrief    A: orders 2, refused 0, joinings by hand 1, the worst 0.0° out of phase
    debrief    B: orders 5, refused 1, joinings by hand 1, the worst 0.8° out of phase
    """
  expect_drill(machines, "time,kw\n00:00,90\n00:05,90\n", given, log)
}

test "a machine is nudged as far as its stops, and isn't closed while it warms up" with scenarios {
  given = """
    time,machine,order,amount
    00:01,A,start,
    00:01:01,A,speed,5
    00:01:02,A,speed,0.001
    00:01:03,A,volts,-40.1
    00:01:04,A,volts,-40
    00:01:05.001,A,close,
    """
  log = """
    00:01:00.000  order     A: start accepted
    00:01:00.000  start     A: engine started
    00:01:01.000  order     A: speed +5.000 Hz accepted
    00:01:02.000  order     A: speed +0.001 Hz refused: that would pass the 10% stop
    00:01:03.000  order     A: volts -40.1 V refused: that would pass the 10% stop
    00:01:04.000  order     A: volts -40.0 V accepted
    00:01:05.020  order     A: close refused: its engine is warming up
    00:05:00.000  stop      A: engine stopped

    joinings   0, the worst 0.0° out of phase
    refusals   0
    shutdowns  0 normal, 0 tripped
    blackouts  0
    frequency  the supply was never live
    energy     0.0 kWh demanded, 0.0 kWh unserved
    debrief    A: orders 6, refused 3, joinings by hand 0, the worst 0.0° out of phase
    """
  expect_drill(one_machine, "time,kw\n00:00,0\n00:05,0\n", given, log)
}

test "the next machine stands in for one that's stopped for service" with scenarios {
  machines = "name,kw,volts,hertz,breaker_ms\nA,100,400,50,90\nB,60,400,50,200\n"
  given = """
    time,machine,order,notes
    00:00,A,stop,oil change
    00:01,A,look,
    00:02,A,close,
    """
  log = """
    00:00:00.020  order     A: stop accepted
    00:00:00.020  start     B: engine started
    00:00:00.020  shed      demand has outrun the machines on the supply, at 0.0 kW
    00:00:11.020  close     B: claims the dead supply
    00:00:11.240  join      B: contacts met on a dead supply after 200.8 ms; learned delay 200.8 ms
    00:00:14.220  transfer  B: has its share; B 3.6 kW
    00:00:44.560  serve     the whole demand of 40.0 kW is connected
    00:01:00.000  order     A: look refused: it shows no wave
    00:02:00.000  order     A: close refused: its engine isn't running
    00:05:33.340  transfer  B: unloading 0.0 kW to shut down
    00:05:36.340  open      B: unloaded to 0.0 kW, so its breaker is ordered open
    00:05:36.400  transfer  B: off the supply; no machine is left on it
    00:05:36.420  stop      B: engine stopped

    joinings   1, the worst 0.0° out of phase
    refusals   0
    shutdowns  1 normal, 0 tripped
    blackouts  0
    frequency  49.95 to 50.05 Hz
    energy     3.3 kWh demanded, 0.3 kWh unserved
    debrief    A: orders 3, refused 2, joinings by hand 0, the worst 0.0° out of phase
    """
  expect_drill(machines, "time,kw\n00:00,40\n00:05,40\n", given, log)
}

test "an order at the last row, or with a needless amount, is bad input" with scenarios {
  rows = each("00:01,A,look,\n00:05,A,stop,\n", "00:01,A,close,0.1\n")
  with_tool(() => {
    outcome = run_orders(one_machine, five_minutes, "time,machine,order,amount\n{rows}")
    expect outcome.exit_code == 2 and outcome.stdout == ""
    expect outcome.stderr.starts_with("instep: orders.csv: ")
  })
}

test "a test teaches the believed delay" with scenarios {
  machines = "name,kw,volts,hertz,breaker_ms\nA,100,428,51.5,420\n"
  given = """
    time,machine,order
    00:01,A,test
    00:02,A,start
    00:02:20,A,look
    """
  log = """
    00:01:00.000  order     A: test accepted
    00:01:00.440  timed     A: contacts met after 421.2 ms; learned delay 421.2 ms
    00:02:00.000  order     A: start accepted
    00:02:00.000  start     A: engine started
    00:02:20.000  order     A: look accepted: +28.0 V, +1.501 Hz from nominal; learned delay 421.2 ms
    00:05:00.000  stop      A: engine stopped

    joinings   0, the worst 0.0° out of phase
    refusals   0
    shutdowns  0 normal, 0 tripped
    blackouts  0
    frequency  the supply was never live
    energy     0.0 kWh demanded, 0.0 kWh unserved
    debrief    A: orders 3, refused 0, joinings by hand 0, the worst 0.0° out of phase
    """
  expect_drill(machines, "time,kw\n00:00,0\n00:05,0\n", given, log)
}

test "a breaker is tested again, but not while it's moving" with scenarios {
  machines = "name,kw,volts,hertz,breaker_ms\nA,100,400,50,90\nB,60,400,50,200\n"
  given = """
    time,machine,order
    00:01,B,test
    00:01:00.1,B,test
    00:01:00.1,B,start
    00:02,B,test
    """
  log = """
    00:01:00.000  order     B: test accepted
    00:01:00.100  order     B: test refused: its breaker is moving
    00:01:00.100  order     B: start refused: its breaker is moving
    00:01:00.200  timed     B: contacts met after 199.1 ms; learned delay 199.1 ms
    00:02:00.000  order     B: test accepted
    00:02:00.220  timed     B: contacts met after 201.6 ms; learned delay 199.7 ms

    joinings   0, the worst 0.0° out of phase
    refusals   0
    shutdowns  0 normal, 0 tripped
    blackouts  0
    frequency  the supply was never live
    energy     0.0 kWh demanded, 0.0 kWh unserved
    debrief    B: orders 4, refused 2, joinings by hand 0, the worst 0.0° out of phase
    """
  expect_drill(machines, "time,kw\n00:00,0\n00:05,0\n", given, log)
}

test "a machine that's out of service or running isn't tested" with scenarios {
  machines = "name,kw,volts,hertz,breaker_ms,fails_at\nA,100,400,50,90,\nB,60,400,50,200,00:01\n"
  given = """
    time,machine,order
    00:02,B,test
    00:03,A,start
    00:03:01,A,test
    """
  log = """
    00:01:00.020  retire    B: its engine has failed, and it's out of service
    00:02:00.000  order     B: test refused: it's out of service
    00:03:00.000  order     A: start accepted
    00:03:00.000  start     A: engine started
    00:03:01.000  order     A: test refused: its engine is running
    00:05:00.000  stop      A: engine stopped

    joinings   0, the worst 0.0° out of phase
    refusals   0
    shutdowns  0 normal, 0 tripped
    blackouts  0
    frequency  the supply was never live
    energy     0.0 kWh demanded, 0.0 kWh unserved
    debrief    A: orders 2, refused 1, joinings by hand 0, the worst 0.0° out of phase
    debrief    B: orders 1, refused 1, joinings by hand 0, the worst 0.0° out of phase
    """
  expect_drill(machines, "time,kw\n00:00,0\n00:05,0\n", given, log)
}

test "a test doesn't take a machine in hand" with scenarios {
  given = """
    time,machine,order
    00:01,A,test
    """
  log = """
    00:01:00.000  order     A: test accepted
    00:01:00.100  timed     A: contacts met after 90.3 ms; learned delay 90.3 ms
    00:05:00.020  start     A: engine started
    00:05:11.020  close     A: claims the dead supply
    00:05:11.120  join      A: contacts met on a dead supply after 90.4 ms; learned delay 90.3 ms
    00:05:14.100  transfer  A: has its share; A 0.0 kW
    00:10:00.020  serve     the whole demand of 0.0 kW is connected
    00:15:20.000  transfer  A: unloading 0.0 kW to shut down
    00:15:23.000  open      A: unloaded to 0.0 kW, so its breaker is ordered open
    00:15:23.060  transfer  A: off the supply; no machine is left on it
    00:15:23.080  stop      A: engine stopped

    joinings   1, the worst 0.0° out of phase
    refusals   0
    shutdowns  1 normal, 0 tripped
    blackouts  0
    frequency  49.98 to 50.05 Hz
    energy     3.0 kWh demanded, 0.0 kWh unserved
    debrief    A: orders 1, refused 0, joinings by hand 0, the worst 0.0° out of phase
    """
  expect_drill(one_machine, "time,kw\n00:00,0\n00:10,0\n00:11,40\n00:15,40\n", given, log)
}

test "nor does it hand one back" with scenarios {
  machines = "name,kw,volts,hertz,breaker_ms\nA,100,400,50,90\nB,60,400,50,200\n"
  given = """
    time,machine,order
    00:00:30,A,stop
    00:01,A,test
    """
  log = """
    00:00:30.000  order     A: stop accepted
    00:01:00.000  order     A: test accepted
    00:01:00.100  timed     A: contacts met after 89.6 ms; learned delay 89.6 ms
    00:05:00.020  start     B: engine started
    00:05:11.020  close     B: claims the dead supply
    00:05:11.240  join      B: contacts met on a dead supply after 202.3 ms; learned delay 202.3 ms
    00:05:14.220  transfer  B: has its share; B 0.0 kW
    00:10:00.020  serve     the whole demand of 0.0 kW is connected
    00:15:33.340  transfer  B: unloading 0.0 kW to shut down
    00:15:36.340  open      B: unloaded to 0.0 kW, so its breaker is ordered open
    00:15:36.400  transfer  B: off the supply; no machine is left on it
    00:15:36.420  stop      B: engine stopped

    joinings   1, the worst 0.0° out of phase
    refusals   0
    shutdowns  1 normal, 0 tripped
    blackouts  0
    frequency  49.97 to 50.05 Hz
    energy     3.0 kWh demanded, 0.0 kWh unserved
    debrief    A: orders 2, refused 0, joinings by hand 0, the worst 0.0° out of phase
    """
  expect_drill(machines, "time,kw\n00:00,0\n00:10,0\n00:11,40\n00:15,40\n", given, log)
}

test "a test that's under way at the last row is finished" with scenarios {
  machines = "name,kw,volts,hertz,breaker_ms\nA,100,480,60,500\n"
  given = """
    time,machine,order
    00:04:59.9,A,test
    """
  log = """
    00:04:59.904  order     A: test accepted
    00:05:00.421  timed     A: contacts met after 501.5 ms; learned delay 501.5 ms

    joinings   0, the worst 0.0° out of phase
    refusals   0
    shutdowns  0 normal, 0 tripped
    blackouts  0
    frequency  the supply was never live
    energy     0.0 kWh demanded, 0.0 kWh unserved
    debrief    A: orders 1, refused 0, joinings by hand 0, the worst 0.0° out of phase
    """
  expect_drill(machines, "time,kw\n00:00,0\n00:05,0\n", given, log, "--hertz 60 --volts 480")
}

test "a test takes no amount" with scenarios {
  with_tool(() => {
    given = "time,machine,order,amount\n00:01,A,test,2\n"
    expect run_orders(one_machine, "time,kw\n00:00,0\n00:05,0\n", given) == CommandResult {
      exit_code: 2,
      stderr: "instep: orders.csv: test at 00:01:00.000 takes no amount\n",
    }
  })
}

test "a machine that runs a little slow is joined by hand" with scenarios {
  machines = "name,kw,volts,hertz,breaker_ms\nA,100,400,50,100\nB,100,400,50,420\n"
  given = """
    time,machine,order,amount
    00:00,B,test,
    00:01,B,start,
    00:01,B,speed,-0.1
    00:02:05.88,B,close,
    """
  log = """
    00:00:00.020  order     B: test accepted
    00:00:00.020  start     A: engine started
    00:00:00.020  shed      demand has outrun the machines on the supply, at 0.0 kW
    00:00:00.460  timed     B: contacts met after 422.0 ms; learned delay 422.0 ms
    00:00:11.020  close     A: claims the dead supply
    00:00:11.140  join      A: contacts met on a dead supply after 101.4 ms; learned delay 101.4 ms
    00:00:14.120  transfer  A: has its share; A 6.0 kW
    00:00:29.120  serve     the whole demand of 36.0 kW is connected
    00:01:00.000  order     B: start accepted
    00:01:00.000  order     B: speed -0.100 Hz accepted
    00:01:00.000  start     B: engine started
    00:02:05.880  order     B: close accepted
    00:02:05.880  close     B: ordered 422.0 ms early (learned) at +0.0 V, -0.100 Hz, -0.1° [crossings 19.8 ms old]
    00:02:06.300  join      B: contacts met at +0.1° after 414.7 ms; learned delay 420.2 ms
    00:02:24.700  transfer  B: has its share; A 20.0 kW, B 16.0 kW
    00:05:00.000  transfer  B: unloading 18.0 kW to shut down
    00:05:03.880  open      B: unloaded to 5.0 kW, so its breaker is ordered open
    00:05:03.940  transfer  B: off the supply; A 20.1 kW
    00:05:03.960  stop      B: engine stopped
    00:05:14.120  transfer  A: unloading 0.0 kW to shut down
    00:05:17.120  open      A: unloaded to 0.0 kW, so its breaker is ordered open
    00:05:17.180  transfer  A: off the supply; no machine is left on it
    00:05:17.200  stop      A: engine stopped

    joinings   2, the worst 0.1° out of phase
    refusals   0
    shutdowns  2 normal, 0 tripped
    blackouts  0
    frequency  49.91 to 50.05 Hz
    energy     3.0 kWh demanded, 0.2 kWh unserved
    debrief    B: orders 4, refused 0, joinings by hand 1, the worst 0.1° out of phase
    """
  expect_drill(machines, "time,kw\n00:00,36\n00:05,36\n", given, log, "--seed 29")
}

test "a machine that's within limits at its stop claims the dead supply" with scenarios {
  machines = "name,kw,volts,hertz,breaker_ms\nA,100,400,45.4,100\n"
  given = """
    time,machine,order,amount
    00:00,A,start,
    00:00,A,speed,4.54
    00:00:30,A,auto,
    """
  log = """
    00:00:00.020  order     A: start accepted
    00:00:00.020  order     A: speed +4.540 Hz accepted
    00:00:00.020  start     A: engine started
    00:00:00.020  shed      demand has outrun the machines on the supply, at 0.0 kW
    00:00:30.000  order     A: auto accepted
    00:00:31.000  close     A: claims the dead supply
    00:00:31.100  join      A: contacts met on a dead supply after 100.0 ms; learned delay 100.0 ms
    00:00:34.080  transfer  A: has its share; A 6.0 kW
    00:00:41.080  serve     the whole demand of 20.0 kW is connected
    00:05:10.000  transfer  A: unloading 0.0 kW to shut down
    00:05:13.000  open      A: unloaded to 0.0 kW, so its breaker is ordered open
    00:05:13.060  transfer  A: off the supply; no machine is left on it
    00:05:13.080  stop      A: engine stopped

    joinings   1, the worst 0.0° out of phase
    refusals   0
    shutdowns  1 normal, 0 tripped
    blackouts  0
    frequency  49.93 to 50.06 Hz
    energy     1.7 kWh demanded, 0.2 kWh unserved
    debrief    A: orders 3, refused 0, joinings by hand 0, the worst 0.0° out of phase
    """
  expect_drill(machines, "time,kw\n00:00,20\n00:05,20\n", given, log, "--seed 2")
}

test "one that's outside them is refused and retired" with scenarios {
  machines = "name,kw,volts,hertz,breaker_ms\nA,100,400,45.2,100\n"
  log = """
    00:00:00.020  start     A: engine started
    00:00:00.020  shed      demand has outrun the machines on the supply, at 0.0 kW
    00:00:11.020  refuse    A: the supply is dead, but frequency is off by -2.377 Hz, limit 0.2 Hz
    00:00:16.020  refuse    A: the supply is dead, but frequency is off by -0.280 Hz, limit 0.2 Hz
    00:00:21.020  refuse    A: the supply is dead, but frequency is off by -0.280 Hz, limit 0.2 Hz
    00:00:26.020  refuse    A: the supply is dead, but frequency is off by -0.280 Hz, limit 0.2 Hz
    00:00:31.020  refuse    A: the supply is dead, but frequency is off by -0.280 Hz, limit 0.2 Hz
    00:00:36.020  refuse    A: the supply is dead, but frequency is off by -0.280 Hz, limit 0.2 Hz
    00:00:41.020  refuse    A: the supply is dead, but frequency is off by -0.281 Hz, limit 0.2 Hz
    00:00:46.020  refuse    A: the supply is dead, but frequency is off by -0.281 Hz, limit 0.2 Hz
    00:00:51.020  refuse    A: the supply is dead, but frequency is off by -0.280 Hz, limit 0.2 Hz
    00:00:56.020  refuse    A: the supply is dead, but frequency is off by -0.280 Hz, limit 0.2 Hz
    00:01:01.020  refuse    A: the supply is dead, but frequency is off by -0.281 Hz, limit 0.2 Hz
    00:01:06.020  refuse    A: the supply is dead, but frequency is off by -0.280 Hz, limit 0.2 Hz
    00:01:11.020  refuse    A: the supply is dead, but frequency is off by -0.280 Hz, limit 0.2 Hz
    00:01:13.540  retire    A: it can't be matched to the supply, and is out of service

    joinings   0, the worst 0.0° out of phase
    refusals   13
    shutdowns  0 normal, 0 tripped
    blackouts  0
    frequency  the supply was never live
    energy     1.7 kWh demanded, 1.7 kWh unserved
    """
  expect_day(machines, "time,kw\n00:00,20\n00:05,20\n", log)
}

test "demand that comes back unserved is logged as shed again" with scenarios {
  machines = "name,kw,volts,hertz,breaker_ms,fails_at\nA,100,400,50,100,00:10\n"
  profile = "time,kw\n00:00,20\n00:02,0\n00:20,0\n00:21,50\n01:00,50\n"
  given = """
    time,machine,order
    00:00,A,stop
    00:05,A,start
    00:05:20,A,close
    """
  log = """
    00:00:00.020  order     A: stop accepted
    00:00:00.020  shed      demand has outrun the machines on the supply, at 0.0 kW
    00:05:00.000  order     A: start accepted
    00:05:00.000  start     A: engine started
    00:05:20.000  order     A: close accepted
    00:05:20.000  close     A: claims the dead supply
    00:05:20.100  join      A: contacts met on a dead supply after 99.0 ms; learned delay 99.0 ms
    00:05:23.080  transfer  A: has its share; A 0.0 kW
    00:10:00.020  trip      A: its engine has failed at 0.0 kW, so its breaker is ordered open
    00:10:00.080  transfer  A: off the supply; no machine is left on it
    00:10:00.100  retire    A: its engine has failed, and it's out of service
    00:20:00.020  shed      demand has outrun the machines on the supply, at 0.0 kW

    joinings   1, the worst 0.0° out of phase
    refusals   0
    shutdowns  0 normal, 1 tripped
    blackouts  0
    frequency  49.99 to 50.00 Hz
    energy     33.2 kWh demanded, 33.2 kWh unserved
    debrief    A: orders 3, refused 0, joinings by hand 1, the worst 0.0° out of phase
    """
  expect_drill(machines, profile, given, log)
}

test "so is demand that comes back after a blackout" with scenarios {
  machines = "name,kw,volts,hertz,breaker_ms,fails_at\nA,100,400,50,100,00:03\n"
  profile = "time,kw\n00:00,20\n00:05,20\n00:06,0\n00:20,0\n00:21,50\n00:30,50\n"
  log = """
    00:00:00.020  start     A: engine started
    00:00:00.020  shed      demand has outrun the machines on the supply, at 0.0 kW
    00:00:11.020  close     A: claims the dead supply
    00:00:11.140  join      A: contacts met on a dead supply after 100.6 ms; learned delay 100.6 ms
    00:00:14.120  transfer  A: has its share; A 6.0 kW
    00:00:21.120  serve     the whole demand of 20.0 kW is connected
    00:03:00.020  trip      A: its engine has failed at 20.0 kW, so its breaker is ordered open
    00:03:00.020  shed      demand has outrun the machines on the supply, at 0.0 kW
    00:03:00.080  transfer  A: off the supply; no machine is left on it
    00:03:00.080  BLACKOUT  no machine is left on the supply
    00:03:00.100  retire    A: its engine has failed, and it's out of service
    00:20:00.020  shed      demand has outrun the machines on the supply, at 0.0 kW

    joinings   1, the worst 0.0° out of phase
    refusals   0
    shutdowns  0 normal, 1 tripped
    blackouts  1
    frequency  49.95 to 50.02 Hz
    energy     9.7 kWh demanded, 8.8 kWh unserved
    """
  expect_day(machines, profile, log)
}

test "a claim just after a shutdown doesn't swing the supply" with scenarios {
  machines = "name,kw,volts,hertz,breaker_ms\nA,100,400,50,100\nB,100,400,50,20\n"
  profile = "time,kw\n00:00,20\n00:01,20\n00:02,0\n00:20,0\n"
  given = """
    time,machine,order
    00:00:30,B,start
    00:02:03.1,B,close
    """
  log = """
    00:00:00.020  start     A: engine started
    00:00:00.020  shed      demand has outrun the machines on the supply, at 0.0 kW
    00:00:11.020  close     A: claims the dead supply
    00:00:11.120  join      A: contacts met on a dead supply after 98.7 ms; learned delay 98.7 ms
    00:00:14.100  transfer  A: has its share; A 6.0 kW
    00:00:21.100  serve     the whole demand of 20.0 kW is connected
    00:00:30.000  order     B: start accepted
    00:00:30.000  start     B: engine started
    00:02:00.020  transfer  A: unloading 0.0 kW to shut down
    00:02:03.020  open      A: unloaded to 0.0 kW, so its breaker is ordered open
    00:02:03.080  transfer  A: off the supply; no machine is left on it
    00:02:03.100  order     B: close accepted
    00:02:03.100  stop      A: engine stopped
    00:02:03.100  close     B: claims the dead supply
    00:02:03.120  join      B: contacts met on a dead supply after 19.9 ms; learned delay 19.9 ms
    00:02:06.100  transfer  B: has its share; B 0.0 kW
    00:20:00.000  transfer  B: unloading 0.0 kW to shut down
    00:20:03.000  open      B: unloaded to 0.0 kW, so its breaker is ordered open
    00:20:03.060  transfer  B: off the supply; no machine is left on it
    00:20:03.080  stop      B: engine stopped

    joinings   2, the worst 0.0° out of phase
    refusals   0
    shutdowns  2 normal, 0 tripped
    blackouts  0
    frequency  49.95 to 50.01 Hz
    energy     0.5 kWh demanded, 0.1 kWh unserved
    debrief    B: orders 2, refused 0, joinings by hand 1, the worst 0.0° out of phase
    """
  expect_drill(machines, profile, given, log, "--seed 111")
}

test "a stopped engine shows no wave" with scenarios {
  machines = "name,kw,volts,hertz,breaker_ms\nA,100,400,50,100\n"
  given = """
    time,machine,order
    00:01,A,start
    00:02,A,stop
    00:02:00.04,A,look
    """
  log = """
    00:01:00.000  order     A: start accepted
    00:01:00.000  start     A: engine started
    00:02:00.000  order     A: stop accepted
    00:02:00.000  stop      A: engine stopped
    00:02:00.040  order     A: look refused: it shows no wave

    joinings   0, the worst 0.0° out of phase
    refusals   0
    shutdowns  0 normal, 0 tripped
    blackouts  0
    frequency  the supply was never live
    energy     0.0 kWh demanded, 0.0 kWh unserved
    debrief    A: orders 3, refused 1, joinings by hand 0, the worst 0.0° out of phase
    """
  expect_drill(machines, "time,kw\n00:00,0\n00:05,0\n", given, log)
}

test "a look doesn't misread a supply that has just been claimed" with scenarios {
  (breaker_ms, seed, earlier, time) = each(
    (20, 7, "00:00:30,B,start\n00:02:03.1,B,close", "00:02:03.200"),
    (100, 4, "00:00,B,start", "00:00:11.260"),
  )
  machines = "{header}\nA,100,400,50,100\nB,100,400,50,{breaker_ms}\n"
  profile = "time,kw\n00:00,20\n00:01,20\n00:02,0\n00:20,0\n"
  given = "time,machine,order\n{earlier}\n{time},B,look\n"
  with_tool(() => {
    expect run_orders(machines, profile, given, "--seed {seed}").stdout
      .contains("{time}  order     B: look refused: the supply's wave hasn't been measured yet\n")
  })
}

fn expect_run_on(outcome: CommandResult, file: Str, line: Int) {
  problem = "the quoted cell that begins on line {line} doesn't end on that line"
  expect outcome == CommandResult { exit_code: 2, stderr: "instep: {file}: {problem}\n" }
}

test "ditto marks don't hide an order" with scenarios {
  machines = "name,kw,volts,hertz,breaker_ms\nA,100,400,50,100\nB,100,400,50,420\n"
  given = """
    time,machine,order,notes
    00:01,A,start,drill
    00:02,B,start,"
    00:03,A,stop,"
    00:04,B,stop,
    """
  with_tool(() => {
    expect_run_on(run_orders(machines, "time,kw\n00:00,0\n00:05,0\n", given), "orders.csv", 3)
  })
}

// Notes as a person might type them. The first four end on their own line.
table Note  | cell: Str          | runs_on: Bool {
  blank     | ""                 | false
  word      | "drill"            | false
  quoted    | `"on loan, leaks"` | false
  doubled   | `"a ""spare"""`    | false
  ditto     | `"`                | true
  unclosed  | `"a ""spare""`     | true
  two_lines | "\"on\nloan\""     | true
  lone_cr   | "\"on\rloan\""     | true
}

type Sheet = machines | demand | orders

// Returns the file with a column of notes and a blank line after each row, and the line where the
// first note that runs on begins.
fn with_notes(file: Str, remarks: [Note], is_first: Bool, ending: Str) -> (Text, Int?) {
  var text = "", culprit: Int? = none
  for at, row in file.lines() {
    cell = if at == 0 { "notes" } else { remarks[at - 1].cell }
    text.add(if is_first { "{cell},{row}" } else { "{row},{cell}" })
    text.add(ending.repeat(2))
    if at > 0 and remarks[at - 1].runs_on and culprit is none { culprit = 2 * at + 1 }
  }

  (text, culprit)
}

test "in any file, notes lose no row: they change nothing, or the first that runs on is refused" (
  sheet: Sheet,
  remarks: [Note; 3],
  is_first: Bool,
  is_crlf: Bool,
) with scenarios {
  plain: List<Text> = [
    "{header}\nA,10,400,50,90\nB,10,400,50,90\nC,10,400,50,90\n",
    "time,kw\n00:00,25\n00:01,5\n00:02,25\n",
    "time,machine,order\n00:00:20,A,look\n00:00:30,B,look\n00:00:40,C,look\n",
  ]
  var noted = copy plain
  (text, culprit) =
    with_notes(plain[Int(sheet)], remarks, is_first, if is_crlf { "\r\n" } else { "\n" })
  noted[Int(sheet)] = text
  with_tool(() => {
    outcome = run_orders(noted[0], noted[1], noted[2])
    if culprit is some(line) {
      expect_run_on(outcome, "{sheet.name}.csv", line)
    } else {
      expect outcome.exit_code == 0 and outcome == run_orders(plain[0], plain[1], plain[2])
    }
  })
}
