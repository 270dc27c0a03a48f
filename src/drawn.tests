// Generated stations, days and orders, for the tests of the station and of its log.
import ./control/manual { Order }
import ./day_time { DayTime }
import ./demand { Profile, Row }
import ./mains { Mains }
import ./orders { Entry }
import ./ratings { BreakerMs, DroopPercent, Kilowatts, Machine, Volts }
import ./wiring { Nominal }

type VoltsPerMille = Int where -150 <= it <= 180
type HertzPerMille = Int where -100 <= it <= 120
pub type Percent = Int where 0 <= it <= 120
pub type Minutes = Int where 1 <= it <= 8

// Some of these are too far off to be matched, and some fail. `Mismatched`, in control/panel.tests,
// leaves those out.
pub data Drawn {
  kw: Kilowatts,
  volts_off: VoltsPerMille,
  hertz_off: HertzPerMille,
  breaker_ms: BreakerMs,
  droop_percent: DroopPercent,
  fails_after: Minutes?,
}

pub fn Drawn.machine(self, name: Str, nominal: Nominal) -> Machine {
  volts = Int(nominal.voltage) / 1000
  hertz = nominal.frequency + nominal.frequency * @hertz_off / 1000
  Machine {
    name,
    kw: @kw,
    // The file of ratings refuses what's outside these ranges.
    volts: (volts + volts * @volts_off / 1000).clamp(100, 15_000),
    hertz: ratings.Hertz.units(min(hertz, 65_000)),
    breaker_ms: @breaker_ms,
    droop_percent: @droop_percent,
    fails_at: @fails_after.map(minute => DayTime { minute }),
  }
}

pub data Site { sets: [Drawn; 4], volts: Volts, mains: Mains }

pub fn Site.nominal(self) -> Nominal { @mains.nominal(@volts) }

pub fn Site.machines(self) -> List<Machine> {
  List.filled_by(@sets.size, at => @sets[at].machine("M{at}", @nominal()))
}

// Each of `legs` is a demand, as a percentage of all the ratings, and the time until the next.
pub fn profile(machines: [Machine], legs: [(Percent, Minutes)]) -> Profile {
  watts = machines.sum(machine => machine.kw.units)
  var rows = List<Row>(), minute = 0
  for (percent, minutes) in legs {
    rows.push(Row { time: DayTime { minute }, kw: demand.Kilowatts.units(watts * percent / 100) })
    minute += minutes
  }

  Profile(rows)
}

type Place = Int where 0 <= it <= 3
type Pause = Int where 0 <= it <= 90_000     // in milliseconds
type Slip = Int where -220 <= it <= 220      // in millihertz
type PerMille = Int where -100 <= it <= 100  // of the nominal frequency or voltage

// An attempt brings a machine near the supply, and then tries to close it in every cycle for a
// while, so that it closes at the very edge of what's allowed.
type Act =
  | start
  | speed(PerMille)
  | volts(PerMille)
  | close
  | stop
  | auto
  | look
  | test
  | attempt(slip: Slip, volts_off: PerMille, jolt: Jolt)

// A nudge that's made just before each try, and taken back just after it.
type Jolt = steady | speed(PerMille) | volts(PerMille)

pub data Move { pause: Pause, machine: Place, act: Act }

type Gap = Int where 0 <= it <= 700  // in milliseconds
type Quick = test | stop_and_test | start | close | auto

pub data Scramble { gap: Gap, machine: Place, act: Quick }

// Crowds orders around the black start, since a test is accepted only on a dead supply. There's one
// burst as the day begins, and another as the engines finish warming up.
pub fn scramble(bursts: [[Scramble; 8]; 2]) -> List<Entry> {
  var entries = List<Entry>()
  for at, burst in bursts {
    var time = at * 9500ms
    for step in burst {
      time += step.gap * 1ms
      orders: List<Order> = match step.act {
        :test => [:test]
        :stop_and_test => [:stop, :test]
        :start => [:start]
        :close => [:start, :close]
        :auto => [:auto]
      }

      for order in orders { entries.push(Entry { time, machine: step.machine, order }) }
    }
  }

  entries
}

// Orders that would come after the last row are left out, since the file refuses them.
pub fn Site.orders(self, moves: [Move], profile: Profile) -> List<Entry> {
  var entries = List<Entry>(), time = profile.start
  for move in moves {
    time += move.pause * 1ms
    for (wait, order) in move.act.orders(@machines()[move.machine], @nominal()) {
      entries.push(Entry { time: time + wait, machine: move.machine, order })
    }
  }

  entries.filter(entry => entry.time < profile.end).sorted_by(entry => entry.time)
}

fn Act.orders(self, machine: Machine, nominal: Nominal) -> List<(Duration, Order)> {
  order: Order = match self {
    :start => :start
    :speed(by) => :speed(nominal.frequency * by / 1000)
    :volts(by) => :volts(Int(nominal.voltage) * by / 1000)
    :close => :close
    :stop => :stop
    :auto => :auto
    :look => :look
    :test => :test
    :attempt(slip, volts_off, jolt) => return attempt(machine, nominal, slip, volts_off, jolt)
  }

  [(0s, order)]
}

fn attempt(
  machine: Machine,
  nominal: Nominal,
  slip: Slip,
  volts_off: PerMille,
  jolt: Jolt,
) -> List<(Duration, Order)> {
  voltage = Int(nominal.voltage) * (2000 + volts_off) / 2000
  var timed: List<(Duration, Order)> = [
    (0s, :stop),
    (0s, :start),
    (0s, :speed(nominal.frequency + slip - machine.hertz.units)),
    (0s, :volts(voltage - machine.volts * 1000)),
  ]
  for ms in 9000..35_000 by 20 {
    if jolt.order(1, nominal) is some(order) { timed.push((ms * 1ms, order)) }
    timed.push((ms * 1ms, :close))
    if jolt.order(-1, nominal) is some(order) { timed.push((ms * 1ms, order)) }
  }

  timed
}

fn Jolt.order(self, sign: Int, nominal: Nominal) -> Order? {
  match self {
    :steady => none
    :speed(by) => :speed(sign * nominal.frequency * by / 1000)
    :volts(by) => :volts(sign * Int(nominal.voltage) * by / 1000)
  }
}
