// Tests the command line, by running the real main on a simulated machine. files.tests and the
// tests in logs/ run it with these helpers too.
import server/scenarios { CommandResult, run_command, write_file }

pub fn with_tool(scene: fn()) {
  files: [(Str, [u8])] = [
    ("machines", "name,kw,volts,hertz,breaker_ms\nA,40,400,50,90\nB,100,428,51.5,420\n"),
    ("american", "name,kw,volts,hertz,breaker_ms\nA,100,480,60,90\n"),
    ("demand", "time,kw\n06:00,60\n06:03,60\n"),
    ("backward", "time,kw\n06:00,60\n05:00,60\n"),
  ]
  scenarios.run(main, autostart: false, files: files, scene)
}

pub fn run_files(machines: Str, profile: Str, options: Str = "") -> CommandResult {
  write_file("machines.csv", machines)
  write_file("demand.csv", profile)
  run_command("machines.csv demand.csv {options}")
}

pub fn run_orders(machines: Str, profile: Str, given: Str, options: Str = "") -> CommandResult {
  write_file("machines.csv", machines)
  write_file("demand.csv", profile)
  write_file("orders.csv", given)
  run_command("machines.csv demand.csv --orders orders.csv {options}")
}

pub fn expect_day(machines: Str, profile: Str, log: Str, options: Str = "") {
  with_tool(() => {
    expect run_files(machines, profile, options)
      == CommandResult { exit_code: 0, stdout: "{log}\n" }
  })
}

pub fn expect_drill(machines: Str, profile: Str, given: Str, log: Str, options: Str = "") {
  with_tool(() => {
    expect run_orders(machines, profile, given, options)
      == CommandResult { exit_code: 0, stdout: "{log}\n" }
  })
}

test "a seed repeats its day, and another seed doesn't" with scenarios {
  with_tool(() => {
    first = run_command("machines demand --seed 7")
    expect first.exit_code == 0 and first.stdout.contains("\njoinings   2, ")
    expect run_command("machines demand --seed 7") == first
    expect run_command("machines demand --seed 8") != first
  })
}

test "a machine joins only the kind of supply that it was made for" with scenarios {
  with_tool(() => {
    expect run_command("american demand --hertz 60 --volts 480").stdout
      .contains("A: claims the dead supply")
    expect run_command("american demand").stdout.contains("the supply was never live")
  })
}

test "an option that's given twice takes its last value" with scenarios {
  with_tool(() => {
    expect run_command("machines demand --orders x --orders y").stderr.contains("\"y\"")
    expect run_command("machines demand --seed 7 --seed 8")
      == run_command("machines demand --seed 8")
  })
}

test "bad input is named, and nothing runs" with scenarios {
  with_tool(() => {
    expect run_command("machines x")
      == CommandResult { exit_code: 2, stderr: "instep: \"x\": no such file or folder\n" }
    expect run_command("machines backward") == CommandResult {
      exit_code: 2,
      stderr: "instep: backward: 05:00 isn't later than the row before it\n",
    }

    expect run_command("demand demand").stderr.starts_with("instep: demand: ")
    expect run_command("machines demand --hertz 55").stderr.contains("must be 50 or 60")
  })
}
