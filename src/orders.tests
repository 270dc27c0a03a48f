import ./demand
import ./ratings

const header = "time,machine,order\n"

fn read_orders(text: Str) -> List<Entry> {
  machines = ratings.parse("name,kw,volts,hertz,breaker_ms\nA,100,400,50,90\nOld B,60,400,50,200")
  parse(text, machines, demand.parse("time,kw\n06:00,40\n06:05,40"))
}

fn complaint(text: Str) -> Text {
  _ = read_orders(text) catch e { return "{e}" }
  "accepted"
}

test "orders are read in the file's order, and may share a time" {
  expect read_orders("{header}06:00, Old B ,start\n,,\n06:00:00,A,auto\n06:04:59.999,A,start") == [
    Entry { time: 6h, machine: 1, order: :start },
    Entry { time: 6h, machine: 0, order: :auto },
    Entry { time: 6h + 5m - 1ms, machine: 0, order: :start },
  ]
  expect read_orders(header) == []
}

test "times never fall, and lie from the demand's first row to before its last" {
  expect complaint("{header}06:01:00.001,A,start\n06:01,A,auto")
    == "06:01:00.000 is earlier than the row before it"

  time = each("05:59:59.999", "06:05:00.000", "24:00:00.000")
  expect complaint("{header}{time},A,start")
    == "{time} isn't from the demand's first row to before its last"
}

test "a machine's name is matched exactly" {
  name = each("a", "B", "")
  expect complaint("{header}06:01,{name},start") == "no machine is named \"{name}\""
}

test "a cell that can't be read is refused by its column" {
  (row, column) = each(("6,A,start", "time"), ("06:01,A,Start", "order"), ("06:01,A,", "order"))
  expect complaint("{header}{row}").starts_with("{column}: ")
}

test "the usual rules for columns hold" {
  expect read_orders("notes, time ,machine,order,\n\"warm, first\",06:01,A,start,x").size == 1
  expect complaint("time,machine,order,notes\n,,,only a note").starts_with("time: ")
  expect complaint("time,machine,order,who\n").starts_with("the column \"who\" isn't one of ")
  expect complaint("time,machine,order,time\n") == "two columns are named \"time\""
  expect complaint(",,\n{header}").contains("there's no column with this name")
  expect complaint("time,machine\n").starts_with("order: ")
}

const with_amounts = "time,machine,order,amount\n"

test "speed and volts need an amount, and no other order takes one" {
  entries = read_orders("{with_amounts}06:01,A,speed,+0.04\n06:01,A,volts,-40.125\n06:01,A,stop,")
  expect entries.map(entry => entry.order) == [:speed(40), :volts(-40_125), :stop]

  verb = each(Verb.all).name
  if verb is "speed" | "volts" {
    expect complaint("{header}06:01,A,{verb}") == "{verb} at 06:01:00.000 needs an amount"
    expect complaint("{with_amounts}06:01,A,{verb},0.0001").starts_with("amount: ")
  } else {
    expect complaint("{with_amounts}06:01,A,{verb},0") == "{verb} at 06:01:00.000 takes no amount"
  }
}
