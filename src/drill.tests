// Runs days with technicians' orders, and reads their logs.
import ./day_time { Instant }
import ./logbook { Logbook, station_for }
import ./mains { Mains, each_mains }

const header = "name,kw,volts,hertz,breaker_ms,fails_at"
const pair = "A,100,400,50,90,\nB,60,400,50,200,"
const light = "00:00,40\n00:05,40"

// The log's lines and then the summary's, with each run of spaces made one.
fn drill(
  machine_rows: Str,
  demand_rows: Str,
  order_rows: [Text],
  mains: Mains = :fifty,
) -> List<Text> {
  rows = order_rows.map(row => if row.count(",") == 2 { "{row}," } else { row })
  given = "time,machine,order,amount\n{rows.join("\n")}"
  book = Logbook(station_for("{header}\n{machine_rows}", "time,kw\n{demand_rows}", given, mains))
  var lines = copy book.printed
  for line in book.summary.text().lines() { lines.push(line) }
  lines.map(line => line.words().list().join(" "))
}

fn with_text(lines: [Text], text: Str) -> List<Text> { lines.filter(line => line.contains(text)) }

test "an order is answered in the first cycle whose logged time isn't before its own" {
  (mains, given, logged) = each(
    (Mains.fifty, "00:00", "00:00:00.020"),
    (Mains.fifty, "00:00:01", "00:00:01.000"),
    (Mains.fifty, "00:00:01.001", "00:00:01.020"),
    (Mains.sixty, "00:00:00.999", "00:00:00.999"),
    (Mains.sixty, "00:00:01", "00:00:01.016"),
    (Mains.sixty, "00:04:59.999", "00:05:00.004"),
  )
  lines = drill("A,100,400,{mains.hertz()},90,", light, ["{given},A,auto"], mains)
  expect with_text(lines, " order ") == ["{logged} order A: auto accepted"]
}

test "a cycle's orders come first, in the file's order, and the rest in the machines' order" {
  lines = drill(pair, light, ["00:00,B,start", "00:00,A,auto"])
  expect lines[..4] == [
    "00:00:00.020 order B: start accepted",
    "00:00:00.020 order A: auto accepted",
    "00:00:00.020 start A: engine started",
    "00:00:00.020 start B: engine started",
  ]
  expect with_text(lines, "debrief").map(line => line[..10]) == ["debrief A:", "debrief B:"]
}

test "the last row hands back a machine that's started in that very cycle" {
  expect with_text(drill(pair, "00:00,0\n00:05,0", ["00:04:59.999,B,start"]), "00:05:00.000") == [
    "00:05:00.000 order B: start accepted",
    "00:05:00.000 start B: engine started",
    "00:05:00.000 stop B: engine stopped",
  ]
}

test "the controller calls the next machine, and neither closes nor gives up on one in hand" {
  lines = drill("A,100,{each(400, 480)},50,90,\nB,60,400,50,200,", light, ["00:00:05,A,start"])
  expect lines.has("00:00:05.000 start B: engine started")
  expect with_text(lines, " A: ").filter(line => line < "00:05")
    == ["00:00:00.020 start A: engine started", "00:00:05.000 order A: start accepted"]
}

test "a machine in hand on the supply counts as usual, but isn't released" {
  lines = drill(pair, "00:00,120\n00:02,120\n00:03,20\n00:09,20", ["00:02,B,start", "00:08,B,auto"])
  expect with_text(lines, "B: unloading")[0].starts_with("00:08:00.000")
  expect with_text(drill(pair, light, ["00:01,A,start"]), "B:") == []
}

test "a machine that's handed back is matched afresh" {
  // It can't be matched, but its minute to show that has only just begun.
  lines = drill("A,100,100,50,90,", light, ["00:00:12,A,start", "00:03,A,auto"])
  expect with_text(lines, "retire")[0].starts_with("00:04:00")
  expect drill("A,100,400,50,90,", light, ["00:00,A,start", "00:03,A,auto"])
    .has("00:03:01.000 close A: claims the dead supply")
}

test "an order is refused while the breaker moves, and from the cycle in which the engine fails" {
  (time, reason) = each(
    ("00:00:11.040", "its breaker is moving"),
    ("00:00:11.120", "its breaker is moving"),
    ("00:02:00.020", "it's out of service"),
  )
  order = each("start", "close", "stop", "auto")
  lines = drill("A,100,400,50,90,00:02", light, ["{time},A,{order}"])
  expect lines.has("{time} order A: {order} refused: {reason}") and lines.has("refusals 0")
}

// The lines that begin from `time` on, until the day's last row at 00:09.
fn since(lines: [Text], time: Str) -> List<Text> { lines.filter(line => time <= line < "00:09") }

// The same without times and figures, as in "transfer A: unloading".
fn outline(lines: [Text], time: Str) -> List<Text> {
  since(lines, time).map(line => line.words().list()[1..4].join(" "))
}

// Both machines are on the supply from 00:02, and either could carry `then` alone.
fn both_on(then: Str) -> Text { "00:00,120\n00:02,120\n00:03,{then}\n00:09,{then}" }

test "a stop is a normal shutdown, which may rely on a later machine's whole rating" {
  lines = drill(pair, both_on("60"), ["00:02,B,start", "00:04,A,stop"])
  expect outline(lines, "00:04") == [
    "order A: stop",
    "transfer A: unloading",
    "open A: unloaded",
    "transfer A: off",
    "stop A: engine",
  ]
  expect since(lines, "00:04")[1].starts_with("00:04:00.000")
  expect with_text(since(lines, "00:05"), "A:") == []
    and with_text(lines, "engine started").size == 2
}

test "a stop is refused if the machines that stay are a watt short, now or in five minutes" {
  profile = each(both_on("60.001"), "00:00,120\n00:02,120\n00:03,9\n00:08,9\n00:09,60.001")
  expect since(drill(pair, profile, ["00:02,B,start", "00:04,A,stop"]), "00:04") == [
    "00:04:00.000 order A: stop refused: the machines that stay are rated for 60.0 kW, and 60.0 kW is needed",
  ]
}

test "two machines can't each be stopped on the strength of the other" {
  lines = drill(pair, both_on("40"), ["00:02,B,start", "00:04,A,stop", "00:04,B,stop"])
  expect since(lines, "00:04")[..2] == [
    "00:04:00.000 order A: stop accepted",
    "00:04:00.000 order B: stop refused: the machines that stay are rated for 0.0 kW, and 40.0 kW is needed",
  ]
}

test "a machine can't be stopped on the strength of an engine that has failed in that cycle" {
  lines = drill("{pair}00:04", both_on("40"), ["00:02,B,start", "00:04:00.02,A,stop"])
  expect since(lines, "00:04")[0].contains("refused: the machines that stay are rated for 0.0 kW")
}

test "a machine that's needed while it unloads takes load back, and stays on for good" {
  // At 00:04, either a peak comes into view or the other engine fails.
  surge = "00:00,120\n00:02,120\n00:03,60\n00:09,60\n00:10,70\n00:11,10\n00:20,10"
  (machines, profile) = each((pair, surge), ("{pair}00:04", both_on("40") + "\n00:20,40"))
  lines = drill(machines, profile, ["00:02,B,start", "00:03:55,A,stop"])
  own = with_text(lines, " A: ").filter(line => "00:03:55" <= line < "00:20")
  expect own.size == 4 and own[1].contains("A: unloading") and own[3].contains("has its share")
  expect own[2].ends_with("A: needed again, and taking load back") and own[2] < "00:04:04"
}

test "a start or an auto calls off a stop" {
  order = each("start", "auto")
  lines = drill(pair, both_on("40"), ["00:02,B,start", "00:04,A,stop", "00:04:05,A,{order}"])
  expect lines.has("00:04:05.000 transfer A: needed again, and taking load back")
}

const trio = "{pair}\nC,60,400,50,200,"
const all_on = "00:00,200\n00:02,200\n00:03,60\n00:09,60"

test "a stop waits for the transfer before it, and may be needed again by then" {
  given: [Text] = ["00:02,B,start", "00:02,C,start", "00:03:59,A,stop", "00:03:59,B,stop"]
  lines = drill(trio, all_on, given)
  expect with_text(since(lines, "00:03"), "unloading").map(line => line[..24])
    == ["00:03:59.000 transfer A:", "00:04:02.000 transfer B:"]

  // Here the second stop is the first in the list, and so the first to be looked at again.
  swapped: [Text] = ["00:02,B,start", "00:02,C,start", "00:03:59,B,stop", "00:03:59.5,A,stop"]
  with_surge = drill(trio, "{all_on}\n00:10,120", swapped)
  expect with_text(since(with_surge, "00:03"), "A: ") == [
    "00:03:59.500 order A: stop accepted",
    "00:04:02.000 transfer A: needed again, so it stays on",
  ]
  expect with_text(since(with_surge, "00:03"), "B: engine stopped").size == 1
}

test "the last row doesn't start a stopped machine for the load bank" {
  expect with_text(drill(pair, light, ["00:00,A,stop"]), "started")
    == ["00:00:00.020 start B: engine started"]
}

test "orders in one cycle take effect one after another" {
  expect outline(drill(pair, light, ["00:01,B,start", "00:01,B,stop"]), "00:01")[..4]
    == ["order B: start", "order B: stop", "start B: engine", "stop B: engine"]
}

test "a machine is nudged or closed only if it's in hand, running and off the supply" {
  (before, machine, reason) = each(
    ("B,auto", "A", "it isn't in hand"),
    ("B,auto", "B", "it isn't in hand"),
    ("B,stop", "B", "its engine isn't running"),
    ("A,start", "A", "it's on the supply"),
  )
  order = each("speed,1", "volts,1", "close")
  lines = drill(pair, light, ["00:01,{before}", "00:01,{machine},{order}"])
  expect with_text(lines, " order ")[1].ends_with(" refused: {reason}")
}

test "a nudge may reach 10% of a machine's own settings, which each start goes back to" {
  given: [Text] = [
    "00:01,B,start",
    "00:01,B,speed,5.15",
    "00:01,B,speed,0.001",
    "00:01,B,volts,-42.8",
    "00:01,B,volts,-0.001",
    "00:02,B,start",
    "00:02,B,speed,0.001",
    "00:03,B,stop",
    "00:03,B,start",
    "00:03,B,speed,5.15",
    "00:03,B,volts,-9223372036854775.808",
  ]
  lines = with_text(drill("A,100,400,50,90,\nB,60,428,51.5,200,", light, given), " order ")
  expect lines.map(line => line.ends_with("refused: that would pass the 10% stop"))
    == [false, false, true, false, true, false, true, false, false, false, true]
  expect with_text(lines, "accepted").size == 7
}

test "on a dead supply, a look compares a machine with nominal" {
  given: [Text] = ["00:00,A,start", "00:00,A,speed,-0.5", "00:00,A,volts,-8", "00:01,A,look"]
  expect since(drill("A,100,428,51.5,90,", light, given), "00:01")[0]
    == "00:01:00.000 order A: look accepted: +20.0 V, +1.000 Hz from nominal; guessed delay 260.0 ms"
}

// The word at `at` in a line, as a number.
fn figure(line: Str, at: Size) -> F64 {
  line.words().get(at)?.trim_suffix("°").to_float() else panic("there's no figure there")
}

test "on a live supply, a look gives the present phase, even in a cycle without a crossing" {
  looks = List.filled_by(50, at => "00:02:00.{(at * 20).zero_pad(3)},B,look")
  given = ["00:01,B,start"] + looks
  lines = with_text(drill("A,100,400,50,90,\nB,60,410,45,200,", light, given), "look accepted")
  expect lines.size == 50
  for at in 1..50 {
    expect lines[at].ends_with("° from the supply; guessed delay 260.0 ms")
    expect figure(lines[at], 5) == 10.0 and (figure(lines[at], 7) + 5.0).abs() < 0.003

    // At 5 Hz slow, it falls behind by a tenth of a turn in each cycle.
    fallen = figure(lines[at - 1], 9) - figure(lines[at], 9)
    expect min((fallen - 36.0).abs(), (fallen + 324.0).abs()) < 0.3
  }
}

test "a look is answered while the breaker moves, and changes nothing" {
  lines = drill(pair, light, ["00:00:11.04,A,look", "00:00:11.12,A,look", "00:01,A,look"])
  looks = with_text(lines, " order ")
  expect looks[0].ends_with("from nominal; guessed delay 260.0 ms")
  expect looks[1].ends_with("refused: the supply's wave hasn't been measured yet")
  expect looks[2].ends_with(with_text(lines, " join ")[0].cut(';').1 else "its learned delay")
  expect lines.filter(line => not looks.has(line) and not line.starts_with("debrief"))
    == drill(pair, light, [])
}

// B is started by hand and nudged at 00:01, and then given `orders`. Returns its lines from 00:02.
fn practice(nudge: Str, orders: [Text], mains: Mains = :fifty) -> List<Text> {
  rows = ["00:01,B,start", "00:01,B,{nudge}"] + orders
  machines = "A,100,400,{mains.hertz()},90,\nB,60,400,{mains.hertz()},200,"
  with_text(since(drill(machines, light, rows, mains), "00:02"), " B: ")
}

fn last_word(line: Str) -> Text { line.words().last() else panic("a line has words") }

// Follows the advice of each refusal, from a first try at `first`, and returns the last time.
fn best_time(nudge: Str, first: Str, mains: Mains = :fifty) -> Text {
  var time: Text = first
  for _ in 0..3 {
    answer = practice(nudge, ["{time},B,close"], mains)[0]
    if not answer.contains("refused: phase") { break }
    time = last_word(answer)
  }

  time
}

test "a refusal for phase gives the nearest time at which the order lands in step" {
  (mains, slip) = (each_mains(), each("0.04", "-0.04", "0.025"))
  best = best_time("speed,{slip}", "00:03:00", mains)
  expect "00:02:39" < best < "00:03:21"
  lines = practice("speed,{slip}", ["{best},B,close"], mains)
  expect lines[0] == "{best} order B: close accepted" and lines[2].contains(" join ")
  expect figure(lines[2], 6).abs() < 3.0
}

test "a refusal for phase gives no best time when the slip is zero" {
  tries = List.filled_by(9, at => "00:03:0{at},B,close")
  lines = practice("speed,0", tries.flat_map(row => [row.replace("close", "look"), row]))
  expect lines.any(line => line.contains("+0.000 Hz"))
  for at in 0..18 by 2 {
    expect lines[at + 1].contains("refused: phase could be off by ")
    expect lines[at + 1].contains("best time") == not lines[at].contains("+0.000 Hz")
  }
}

test "a close is refused for the controller's own reasons, and nothing else is logged or counted" {
  (nudge, reason) = each(
    ("volts,20.1", "voltage is off by +20.1 V, limit 5%"),
    ("speed,-0.3", "frequency is off by -0."),
    ("speed,-5", "frequency is off by -"),
  )
  tries = List.filled_by(12, at => "00:03:00.{(at * 20).zero_pad(3)},B,close")
  lines = practice(nudge, tries)
  expect lines.size == 13 and lines[12].ends_with("engine stopped")
  expect lines[..12].all(line => line.contains("refused: {reason}") and not line.contains("best"))
}

test "no pause follows a refusal, and warm-up lasts just 10 s" {
  given: [Text] = [
    "00:00,A,stop", "00:00,B,stop", "00:01,A,start", "00:01:09.98,A,close", "00:01:10,A,close",
  ]
  expect since(drill(pair, light, given), "00:01:01")[..3] == [
    "00:01:09.980 order A: close refused: its engine is warming up",
    "00:01:10.000 order A: close accepted",
    "00:01:10.000 close A: claims the dead supply",
  ]
}

test "any slip within limits will do, once it has held for a second" {
  given: [Text] = ["00:00,A,start", "00:01,A,speed,-0.15", "00:01:01,A,close", "00:01:05,A,close"]
  expect with_text(drill("A,100,400,50,90,", light, given), "A: close") == [
    "00:01:01.000 order A: close refused: the supply is dead, but its speed hasn't settled",
    "00:01:05.000 order A: close accepted",
  ]
}

test "a technician's claim keeps the controller from claiming in the same cycle" {
  expect since(
    drill(pair, "00:00,90\n00:05,90", ["00:00:11.02,B,start", "00:00:11.02,B,close"]),
    "00:00:11",
  )[1..4]
    == [
      "00:00:11.020 order B: close accepted",
      "00:00:11.020 refuse A: the supply is dead, but another machine has claimed it",
      "00:00:11.020 close B: claims the dead supply",
    ]
}

test "an accepted close is withdrawn if an engine fails, and isn't a joining by hand" {
  given: [Text] = ["00:00,A,start", "00:00:59.9,A,close"]
  lines = drill("A,100,400,50,500,00:01", light, given)
  expect lines.has(
    "00:01:00.020 refuse A: an engine has failed, so the order to close is withdrawn"
  )
  expect lines.has("refusals 1") and lines[lines.size - 1].contains("refused 0, joinings by hand 0")
}

test "a joining is by hand if its order was, whoever has the machine by then" {
  (order, by_hand) = each(("00:04:59.9,A,close", 1), ("00:04,A,auto", 0))
  lines = drill("A,100,400,50,500,", light, ["00:00,A,start", order])
  expect with_text(lines, " join ").size == 1
  expect lines[lines.size - 1].contains("joinings by hand {by_hand}")
}

test "a nudge that hasn't shown yet doesn't get a machine past the limits" {
  (nudge, outcome) = each(
    ("speed,5", "refused: the supply is dead, but its speed hasn't settled"),
    ("speed,-0.022", "refused: the supply is dead, but its speed hasn't settled"),
    ("speed,-0.018", "accepted"),
    ("volts,-20.1", "refused: voltage is about to be off by -20.1 V, limit 5%"),
    ("volts,20", "accepted"),
  )
  time = each("00:01:00.000", "00:01:00.020")
  lines = drill("A,100,400,50,90,", light, ["00:00,A,start", "00:01,A,{nudge}", "{time},A,close"])
  expect lines.has("{time} order A: close {outcome}")
}

test "a nudge that's taken back a cycle later doesn't get a machine past the limits" {
  given: [Text] = [
    "00:00,A,start", "00:01,A,speed,5", "00:01:00.02,A,speed,-5", "00:01:00.02,A,close",
  ]
  expect with_text(drill("A,100,400,50,90,", light, given), "A: close")[0]
    .ends_with("hasn't settled")
}

// An order in each cycle for `seconds` from the start of minute `minute`.
fn every_cycle(minute: Int, seconds: Int, order: Str) -> List<Text> {
  List.filled_by(
    seconds * 50,
    at => "{Instant { since_midnight: minute * 1m + at * 20ms }},{order}",
  )
}

test "a timed breaker is closed at any slip within limits, from either side, and timed again" {
  slip = each("0.195", "-0.195")
  first: List<Text> = ["00:03,B,stop", "00:04,B,start", "00:04,B,speed,{slip}"]
  rows = first + every_cycle(5, 6, "B,close")
  lines = since(drill(pair, both_on("40"), rows), "00:05")
  [close] = with_text(lines, " close B: ") else panic("it's closed once")
  expect close.contains("(learned)") and (figure(close, 11).abs() - 0.195).abs() < 0.002
  expect figure(with_text(lines, " join B: ")[0], 6).abs() <= 5.0
}

test "a close is refused for 3 s after a transfer has begun, like the controller's" {
  first: List<Text> = ["00:00,C,stop", "00:02,B,start", "00:04,C,start", "00:04,C,speed,0.04"]
  rehearsal = first + every_cycle(5, 30, "C,close")
  accepted = with_text(drill(trio, both_on("1"), rehearsal), "C: close accepted")
  time = Instant.read(accepted[0][..12]) else panic("a line begins with its time")

  // The phase stays within limits for about 0.2 s.
  later = Instant { since_midnight: time.since_midnight + 100ms }
  rows = first + ["{time},B,stop", "{later},C,close"]
  expect with_text(drill(trio, both_on("1"), rows), "C: close")[0]
    .contains("refused: another machine is joining or leaving")
}

const idle = "00:00,0\n00:05,0"

test "a test is refused on a live supply, or on a dead one that another machine has claimed" {
  (time, machine, reason) = each(
    ("00:00:11.040", "B", "another machine is joining or leaving"),
    ("00:00:11.120", "B", "the supply is live"),
    ("00:01:00.000", "B", "the supply is live"),
    ("00:00:11.040", "A", "its breaker is moving"),
    ("00:00:11.000", "A", "its engine is running"),
    ("00:01:00.000", "A", "its engine is running"),
  )
  lines = drill(pair, light, ["{time},{machine},test"])
  refusal = "{time} order {machine}: test refused: {reason}"
  expect lines.has(refusal)
  expect lines.filter(line => line != refusal and not line.starts_with("debrief"))
    == drill(pair, light, [])
}

test "no machine claims the supply until a tested breaker has opened again" {
  // A's first try is at 00:00:11.020. B's contacts are then about to leave, meet or part.
  lines = drill(pair, light, ["00:00:{each("11.02", "10.9", "10.78")},B,test"])
  expect with_text(lines, " A: ")[1..3] == [
    "00:00:11.020 refuse A: the supply is dead, but another machine's breaker is being tested",
    "00:00:16.020 close A: claims the dead supply",
  ]
  expect with_text(lines, " timed B: ").size == 1 and lines.has("blackouts 0")
}

test "of a test and a technician's claim in one cycle, the first is accepted" {
  (first, second, refusal) = each(
    ("A,close", "B,test", "B: test refused: another machine is joining or leaving"),
    (
      "B,test",
      "A,close",
      "A: close refused: the supply is dead, but another machine's breaker is being tested",
    ),
  )
  lines = since(drill(pair, idle, ["00:00,A,start", "00:01,{first}", "00:01,{second}"]), "00:01")
  expect lines[0].ends_with("accepted") and lines[1] == "00:01:00.000 order {refusal}"
}

test "several breakers may be tested at once" {
  lines = drill(trio, idle, ["00:01,B,test", "00:01,A,test", "00:01:00.1,C,test"])
  expect with_text(lines, " timed ").map(line => line[13..21])
    == ["timed A:", "timed B:", "timed C:"]
  expect lines.has("frequency the supply was never live")
}

test "the controller starts a machine only once its tested breaker is open" {
  expect with_text(drill(pair, light, ["00:00,A,test"]), "started")
    == ["00:00:00.200 start A: engine started"]
}

test "a breaker that's being tested counts as moving until it has opened" {
  order = each("start", "stop", "auto", "close", "test", "speed,1")
  time = each("00:01:00.000", "00:01:00.100", "00:01:00.160")
  lines = drill(pair, idle, ["00:01,A,test", "{time},A,{order}", "00:01:00.18,A,start"])
  answers = with_text(lines, " order ")
  expect answers[1].ends_with("refused: its breaker is moving") and answers[2].ends_with("accepted")
}

test "an engine that fails during a test is retired after it, and doesn't hold up another" {
  lines = drill("{pair}00:01", idle, ["00:00:59.9,B,test", "00:01:00.04,A,test"])
  expect outline(lines, "00:01")
    == ["order A: test", "timed B: contacts", "timed A: contacts", "retire B: its"]
  expect lines.has("refusals 0") and lines.has("shutdowns 0 normal, 0 tripped")
}

test "the last row starts no stopped machine whose test is under way" {
  lines = drill("A,100,400,50,500,", light, ["00:00,A,stop", "00:04:59.9,A,test"])
  expect with_text(lines, " timed ").size == 1 and with_text(lines, "started") == []
}

test "a test in the cycle of a stop doesn't make the supply live, however quick its breaker is" {
  machines = "A,100,400,50,{each(20, 21, 90)},"
  time = each("00:01", "00:02", "00:03", "00:04")
  lines = drill(machines, light, ["00:00,A,start", "{time},A,stop", "{time},A,test"])
  expect with_text(lines, " timed ").size == 1 and lines.has("blackouts 0")
  expect lines.has("frequency the supply was never live")
}
