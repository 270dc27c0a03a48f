// Tests the rules for the three input files, through the real main.
import csv
import server/scenarios { CommandResult, run_command }
import ./main { run_files, run_orders, with_tool }

const header = "name,kw,volts,hertz,breaker_ms"
const one_machine = "{header}\nA,100,400,50,90\n"
const five_minutes = "time,kw\n00:00,40\n00:05,40\n"

fn expect_refusal(outcome: CommandResult, file: Str, column: Str) {
  expect outcome.exit_code == 2 and outcome.stdout == ""
  expect outcome.stderr.starts_with("instep: {file}: ") and outcome.stderr.contains("\"{column}\"")
}

test "a column that isn't one of the machines' own is bad input" with scenarios {
  (machines, column) = each(
    ("{header},fail_at\nA,100,400,50,90,00:03\n", "fail_at"),
    ("{header},droop\nA,100,400,50,90,6\n", "droop"),
    ("{header},Droop_Percent\nA,100,400,50,90,6\n", "Droop_Percent"),
    ("{header},owner,serial\nA,100,400,50,90,,\n", "owner"),
    ("name,kw,volts,hz,breaker_ms\nA,100,400,50,90\n", "hz"),
  )
  with_tool(() => expect_refusal(run_files(machines, five_minutes), "machines.csv", column))
}

test "a column that isn't one of the demand's own is bad input" with scenarios {
  (profile, column) = each(
    ("time,kw,kvar\n00:00,40,19\n00:05,40,19\n", "kvar"),
    ("time,kw,fails_at\n00:00,40,\n00:05,40,00:03\n", "fails_at"),
  )
  with_tool(() => expect_refusal(run_files(one_machine, profile), "demand.csv", column))
}

test "a column's name isn't trimmed of anything but spaces and tabs, and then skipped"
    with scenarios {
  (space, problem) = each(
    ("\n", "the quoted cell that begins on line 1 "),
    ("\r", "the quoted cell that begins on line 1 "),
    ("\u{c}", "the column \"fails_at"),
    ("\u{a0}", "the column \"fails_at"),
  )
  machines = "{header},\"fails_at{space}\"\nA,100,400,50,90,00:03\n"
  with_tool(() => {
    outcome = run_files(machines, five_minutes)
    expect outcome.exit_code == 2 and outcome.stderr.contains(problem)
  })
}

test "notes, spaces around a name and a column with no name change nothing" with scenarios {
  with_tool(() => {
    failure = run_files("{header},fails_at\nA,100,400,50,90,00:03\n", five_minutes)
    expect failure.exit_code == 0 and failure.stdout.contains("\nblackouts  1\n")
    expect failure == run_files(
      "name,notes,kw,volts,hertz,breaker_ms, fails_at \nA,\"on loan, leaks oil\",100,400,50,90,00:03\n",
      "notes,time,kw\nclinic opens,00:00,40\n,00:05,40\n",
    )

    plain = run_files(one_machine, five_minutes)
    expect plain.exit_code == 0 and plain.stdout.contains("\nblackouts  0\n")
    expect plain == run_files("{header},\nA,100,400,50,90,\n", "time,kw,\n00:00,40,\n00:05,40,\n")
    expect plain == run_files("{header}, , \nA,100,400,50,90, , \n", five_minutes)
  })
}

// A column to put in a file: where it goes, the spaces around its name, and whether it has text.
data Extra { heading: Heading, place: u8, before: Spaces, after: Spaces, is_filled: Bool }
type Spaces = Int where 0 <= it <= 2

// The first three are made from a column that one of the files has.
type Heading = known(Known) | capitalized(Known) | shortened(Known) | notes | nameless | other(Word)
type Known = name | kw | volts | hertz | breaker_ms | droop_percent | fails_at | time | notes
type Word = Text where it.size <= 20 and it.bytes.all(byte => byte is ' '..='~') and it == it.trim()

fn Heading.text(self) -> Text {
  match self {
    :known(known) => known.name
    :capitalized(known) => known.name[..1].upper_ascii() + known.name[1..]
    :shortened(known) => known.name[..known.name.size - 1]
    :notes => "notes"
    :nameless => ""
    :other(word) => word
  }
}

// Each of the file's own columns is there already, so any more with a name is one too many, apart
// from the first `notes`.
const full_machines = "{header},droop_percent,fails_at\nA,100,400,50,90,6,00:01\n"
const one_minute = "time,kw\n00:00,40\n00:01,40\n"

// Returns the file with those columns put in, and the first that it should be refused for.
fn with_extras(file: Str, extras: [Extra]) -> (Text, Text?) {
  var rows = csv.rows(file, ',')
  for extra in extras {
    at = extra.place % (rows[0].size + 1)
    heading = " ".repeat(extra.before) + extra.heading.text() + " ".repeat(extra.after)
    cell = if extra.is_filled { "a \"spare\", on loan" } else { "" }
    for line, edit row in rows {
      row.insert(at, if line == 0 { heading } else { cell })
    }
  }

  var allowed = csv.rows(file, ',')[0] + ["notes"], culprit: Text? = none
  for heading in rows[0] {
    if allowed.find(heading.trim()) is some(at) {
      _ = allowed.remove(at)
    } else if not heading.is_blank() and culprit is none {
      culprit = heading.trim()
    }
  }

  var writer = csv.Writer.for_programs(',')
  for row in rows { writer.write_row(row) }
  (writer.take_text(), culprit)
}

test "any more columns in either file are refused, unless they're nameless or one is notes" (
  extras: List<Extra>,
  is_in_demand: Bool,
) with scenarios {
  (text, culprit) = with_extras(if is_in_demand { one_minute } else { full_machines }, extras)
  with_tool(() => {
    outcome = if is_in_demand {
      run_files(full_machines, text)
    } else {
      run_files(text, one_minute)
    }

    if culprit is some(column) {
      expect_refusal(outcome, if is_in_demand { "demand.csv" } else { "machines.csv" }, column)
    } else {
      expect outcome.exit_code == 0 and outcome == run_files(full_machines, one_minute)
    }
  })
}

fn expect_run_on(outcome: CommandResult, file: Str, line: Int) {
  problem = "the quoted cell that begins on line {line} doesn't end on that line"
  expect outcome == CommandResult { exit_code: 2, stderr: "instep: {file}: {problem}\n" }
}

test "ditto marks don't hide an order" with scenarios {
  machines = "name,kw,volts,hertz,breaker_ms\nA,100,400,50,100\nB,100,400,50,420\n"
  given = """
    time,machine,order,notes
    00:01,A,start,drill
    00:02,B,start,"
    00:03,A,stop,"
    00:04,B,stop,
    """
  with_tool(() => {
    expect_run_on(run_orders(machines, "time,kw\n00:00,0\n00:05,0\n", given), "orders.csv", 3)
  })
}

test "ditto marks don't hide a row of demand, and a blank line counts as a line" with scenarios {
  profile = """
    time,kw,notes
    00:00,5,"clinic, kitchen"

    00:01,5,"
    00:02,5,"
    00:03,5,
    """
  with_tool(() => expect_run_on(run_files(one_machine, profile), "demand.csv", 4))
}

// Notes as a person might type them. The first four end on their own line.
table Note  | cell: Str          | runs_on: Bool {
  blank     | ""                 | false
  word      | "drill"            | false
  quoted    | `"on loan, leaks"` | false
  doubled   | `"a ""spare"""`    | false
  ditto     | `"`                | true
  unclosed  | `"a ""spare""`     | true
  two_lines | "\"on\nloan\""     | true
  lone_cr   | "\"on\rloan\""     | true
}

type Sheet = machines | demand | orders

// Returns the file with a column of notes and a blank line after each row, and the line where the
// first note that runs on begins.
fn with_notes(file: Str, remarks: [Note], is_first: Bool, ending: Str) -> (Text, Int?) {
  var text = "", culprit: Int? = none
  for at, row in file.lines() {
    cell = if at == 0 { "notes" } else { remarks[at - 1].cell }
    text.add(if is_first { "{cell},{row}" } else { "{row},{cell}" })
    text.add(ending.repeat(2))
    if at > 0 and remarks[at - 1].runs_on and culprit is none { culprit = 2 * at + 1 }
  }

  (text, culprit)
}

test "in any file, notes lose no row: they change nothing, or the first that runs on is refused" (
  sheet: Sheet,
  remarks: [Note; 3],
  is_first: Bool,
  is_crlf: Bool,
) with scenarios {
  plain: List<Text> = [
    "{header}\nA,10,400,50,90\nB,10,400,50,90\nC,10,400,50,90\n",
    "time,kw\n00:00,25\n00:01,5\n00:02,25\n",
    "time,machine,order\n00:00:20,A,look\n00:00:30,B,look\n00:00:40,C,look\n",
  ]
  var noted = copy plain
  (text, culprit) =
    with_notes(plain[Int(sheet)], remarks, is_first, if is_crlf { "\r\n" } else { "\n" })
  noted[Int(sheet)] = text
  with_tool(() => {
    outcome = run_orders(noted[0], noted[1], noted[2])
    if culprit is some(line) {
      expect_run_on(outcome, "{sheet.name}.csv", line)
    } else {
      expect outcome.exit_code == 0 and outcome == run_orders(plain[0], plain[1], plain[2])
    }
  })
}

test "a bad file of orders is named, and nothing runs" with scenarios {
  with_tool(() => {
    outcome = run_orders(one_machine, five_minutes, "time,machine,order\n00:01,Perkins,start\n")
    expect_refusal(outcome, "orders.csv", "Perkins")
    expect run_command("machines demand --orders x")
      == CommandResult { exit_code: 2, stderr: "instep: \"x\": no such file or folder\n" }
  })
}

test "a file with no orders changes nothing" with scenarios {
  with_tool(() => {
    expect run_orders(one_machine, five_minutes, "time,machine,order\n")
      == run_files(one_machine, five_minutes)
  })
}

test "an order at the last row, or with a needless amount, is bad input" with scenarios {
  rows = each("00:01,A,look,\n00:05,A,stop,\n", "00:01,A,close,0.1\n")
  with_tool(() => {
    outcome = run_orders(one_machine, five_minutes, "time,machine,order,amount\n{rows}")
    expect outcome.exit_code == 2 and outcome.stdout == ""
    expect outcome.stderr.starts_with("instep: orders.csv: ")
  })
}

test "a test with an amount is bad input" with scenarios {
  with_tool(() => {
    given = "time,machine,order,amount\n00:01,A,test,2\n"
    expect run_orders(one_machine, "time,kw\n00:00,0\n00:05,0\n", given) == CommandResult {
      exit_code: 2,
      stderr: "instep: orders.csv: test at 00:01:00.000 takes no amount\n",
    }
  })
}
