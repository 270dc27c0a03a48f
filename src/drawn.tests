// Generated stations and days, for the tests of the station and of its log.
import ./day_time { DayTime }
import ./demand { Profile, Row }
import ./ratings { BreakerMs, DroopPercent, Kilowatts, Machine, Volts }
import ./wiring { Nominal }

// Some of these are too far off to be matched.
type VoltsPerMille = Int where -150 <= it <= 180
type HertzPerMille = Int where -100 <= it <= 120
pub type Percent = Int where 0 <= it <= 120
pub type Minutes = Int where 1 <= it <= 8

pub data Drawn {
  kw: Kilowatts,
  volts_off: VoltsPerMille,
  hertz_off: HertzPerMille,
  breaker_ms: BreakerMs,
  droop_percent: DroopPercent,
  fails_after: Minutes?,
}

fn Drawn.machine(self, name: Str, nominal: Nominal) -> Machine {
  volts = Int(nominal.voltage) / 1000
  hertz = nominal.frequency + nominal.frequency * @hertz_off / 1000
  Machine {
    name,
    kw: @kw,
    // The file of ratings refuses what's outside these ranges.
    volts: (volts + volts * @volts_off / 1000).clamp(100, 15_000),
    hertz: ratings.Hertz.units(min(hertz, 65_000)),
    breaker_ms: @breaker_ms,
    droop_percent: @droop_percent,
    fails_at: @fails_after.map(minute => DayTime { minute }),
  }
}

pub data Site { sets: [Drawn; 4], volts: Volts, is_sixty_hertz: Bool }

pub fn Site.nominal(self) -> Nominal {
  Nominal { frequency: if @is_sixty_hertz { 60_000 } else { 50_000 }, voltage: u32(@volts * 1000) }
}

pub fn Site.machines(self) -> List<Machine> {
  List.filled_by(@sets.size, at => @sets[at].machine("M{at}", @nominal()))
}

// Each of `legs` is a demand, as a percentage of all the ratings, and the time until the next.
pub fn profile(machines: [Machine], legs: [(Percent, Minutes)]) -> Profile {
  watts = machines.sum(machine => machine.kw.units)
  var rows = List<Row>(), minute = 0
  for (percent, minutes) in legs {
    rows.push(Row { time: DayTime { minute }, kw: demand.Kilowatts.units(watts * percent / 100) })
    minute += minutes
  }

  Profile(rows)
}
