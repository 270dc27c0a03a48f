// Runs days with technicians' orders, and reads their logs.
import ./day
import ./demand
import ./orders
import ./ratings
import ./station { Station }
import ./wiring { Nominal }

const header = "name,kw,volts,hertz,breaker_ms,fails_at"
const pair = "A,100,400,50,90,\nB,60,400,50,200,"
const light = "00:00,40\n00:05,40"

// The log's lines and then the summary's, with each run of spaces made one.
fn drill(machine_rows: Str, demand_rows: Str, order_rows: [Str], hertz: Int = 50) -> List<Text> {
  machines = ratings.parse("{header}\n{machine_rows}")
  profile = demand.parse("time,kw\n{demand_rows}")
  entries = orders.parse("time,machine,order\n{order_rows.join("\n")}", machines, profile)
  nominal = Nominal { frequency: hertz * 1000, voltage: 400_000 }
  var lines = List<Text>()
  summary = day.run(Station(machines, profile, nominal, 1, entries), line => lines.push(line))
  for line in summary.text().lines() { lines.push(line) }
  lines.map(line => line.words().list().join(" "))
}

fn with_text(lines: [Text], text: Str) -> List<Text> { lines.filter(line => line.contains(text)) }

test "an order is answered in the first cycle whose logged time isn't before its own" {
  (hertz, given, logged) = each(
    (50, "00:00", "00:00:00.020"),
    (50, "00:00:01", "00:00:01.000"),
    (50, "00:00:01.001", "00:00:01.020"),
    (60, "00:00:00.999", "00:00:00.999"),
    (60, "00:00:01", "00:00:01.016"),
    (60, "00:04:59.999", "00:05:00.004"),
  )
  lines = drill("A,100,400,{hertz},90,", light, ["{given},A,auto"], hertz)
  expect with_text(lines, " order ") == ["{logged} order A: auto accepted"]
}

test "a cycle's orders come first, in the file's order, and the rest in the machines' order" {
  lines = drill(pair, light, ["00:00,B,start", "00:00,A,auto"])
  expect lines[..4] == [
    "00:00:00.020 order B: start accepted",
    "00:00:00.020 order A: auto accepted",
    "00:00:00.020 start A: engine started",
    "00:00:00.020 start B: engine started",
  ]
  expect with_text(lines, "debrief").map(line => line[..10]) == ["debrief A:", "debrief B:"]
}

test "the last row hands back a machine that's started in that very cycle" {
  expect with_text(drill(pair, "00:00,0\n00:05,0", ["00:04:59.999,B,start"]), "00:05:00.000") == [
    "00:05:00.000 order B: start accepted",
    "00:05:00.000 start B: engine started",
    "00:05:00.000 stop B: engine stopped",
  ]
}

test "the controller calls the next machine, and neither closes nor gives up on one in hand" {
  lines = drill("A,100,{each(400, 480)},50,90,\nB,60,400,50,200,", light, ["00:00:05,A,start"])
  expect lines.has("00:00:05.000 start B: engine started")
  expect with_text(lines, " A: ").filter(line => line < "00:05")
    == ["00:00:00.020 start A: engine started", "00:00:05.000 order A: start accepted"]
}

test "a machine in hand on the supply counts as usual, but isn't released" {
  lines = drill(pair, "00:00,120\n00:02,120\n00:03,20\n00:09,20", ["00:02,B,start", "00:08,B,auto"])
  expect with_text(lines, "B: unloading")[0].starts_with("00:08:00.000")
  expect with_text(drill(pair, light, ["00:01,A,start"]), "B:") == []
}

test "a machine that's handed back is matched afresh" {
  // It can't be matched, but its minute to show that has only just begun.
  lines = drill("A,100,100,50,90,", light, ["00:00:12,A,start", "00:03,A,auto"])
  expect with_text(lines, "retire")[0].starts_with("00:04:00")
  expect drill("A,100,400,50,90,", light, ["00:00,A,start", "00:03,A,auto"])
    .has("00:03:01.000 close A: claims the dead supply")
}

test "an order is refused while the breaker moves, and from the cycle in which the engine fails" {
  (time, reason) = each(
    ("00:00:11.040", "its breaker is moving"),
    ("00:00:11.120", "its breaker is moving"),
    ("00:02:00.020", "it's out of service"),
  )
  order = each("start", "auto")
  lines = drill("A,100,400,50,90,00:02", light, ["{time},A,{order}"])
  expect lines.has("{time} order A: {order} refused: {reason}") and lines.has("refusals 0")
}
