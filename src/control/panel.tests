// These tests wire the controller to the simulated plant, and judge it by what the plant sees.
import ../drawn { Drawn }
import ../mains { Mains, each_mains }
import ../plant/plant { Plant }
import ../ratings { BreakerMs, DroopPercent, Kilowatts, Machine }
import ./unit { Event }

const kw = 1_000_000
const standard = Machine { name: "A", kw: 100, volts: 400, hertz: 50, breaker_ms: 500 }

type Bench { machines: List<Machine>, panel: Panel, plant: Plant }

fn Bench.new(machines: [Machine], mains: Mains = :fifty, seed: Int = 1) -> Bench {
  Bench {
    machines,
    panel: Panel(machines.map(machine => machine.rating()), mains.nominal()),
    plant: Plant(machines, mains.nominal(), seed),
  }
}

fn Bench.is_closed(self, at: Size) -> Bool { @plant.readings.machines[at].closed_at is not none }

fn Bench.closed_count(self) -> Int {
  @plant.readings.machines.count(each => each.closed_at is not none)
}

fn Bench.loading(self, at: Size) -> F64 {
  F64(@plant.readings.machines[at].output.real) / F64(@machines[at].rating())
}

fn Bench.step(edit self, demand: Demand) {
  @panel.measure(@plant.readings)
  @finish_cycle(demand)
}

// Runs one cycle, in which the second machine is given an order.
fn Bench.order_spare(edit self, order: Order, demand: Demand) -> Answer {
  @panel.measure(@plant.readings)
  answer = @panel.obey(1, order, @machines[1].settings(), @plant.readings, demand)
  @finish_cycle(demand)
  answer
}

// Checks each joining and each order to open.
fn Bench.finish_cycle(edit self, demand: Demand) {
  @panel.step(@plant.readings, demand)
  for at, unit in @panel.units {
    if unit.event is some(:open_ordered) { expect @loading(at).abs() <= 0.05 }
    if unit.event is some(:joined(_)) {
      if @plant.contact_degrees(at) is some(degrees) {
        expect degrees.abs() <= 10.0
      } else {
        expect @closed_count() == 1
      }
    }
  }

  @plant.step(@panel.load, at => @panel.units[at].controls())
}

fn Bench.run(edit self, demand: Demand, time: Duration) {
  end = @panel.uptime + time
  while @panel.uptime < end { @step(demand) }
}

fn Bench.run_until_closed(edit self, demand: Demand, count: Int) {
  deadline = @panel.uptime + 5m
  while @closed_count() != count {
    expect @panel.uptime < deadline
    @step(demand)
  }
}

fn flat(load: Load) -> Demand { Demand { now: load, peak: load } }

test "of three machines that are ready in the same cycle, one claims the dead supply" {
  var bench = Bench([standard, standard, standard])
  bench.run(flat(250 * kw), 11_020ms)
  refused = Event.refused(:dead_supply, :supply_claimed)
  expect bench.panel.units.map(unit => unit.event)
    == [:close_ordered(:dead_supply), refused, refused]
  bench.run_until_closed(flat(250 * kw), 3)
}

test "demand above the machines' ratings is shed" {
  var bench = Bench([standard])
  bench.run(flat(500 * kw), 90s)
  expect bench.panel.load == 100 * kw
  expect (bench.plant.hertz() - 50.0).abs() < 0.01
}

test "the next machine stands in for one that can't be matched" {
  unfit = each(Machine { ..standard, hertz: 60 }, Machine { ..standard, volts: 480 })
  var bench = Bench([standard, unfit, standard])
  bench.run_until_closed(flat(90 * kw), 2)
  expect bench.panel.units[1].stage is :out_of_service and bench.is_closed(2)
}

type PerMille = Int where -80 <= it <= 80

// A narrower kind of `Drawn`, on purpose. It's near enough to nominal to be matched, and its engine
// never fails, so a test can insist that every one joins.
data Mismatched {
  kw: Kilowatts,
  volts_off: PerMille,
  hertz_off: PerMille,
  breaker_ms: BreakerMs,
  droop_percent: DroopPercent,
}

fn Mismatched.machine(self, mains: Mains) -> Machine {
  drawn = Drawn {
    kw: @kw,
    volts_off: @volts_off,
    hertz_off: @hertz_off,
    breaker_ms: @breaker_ms,
    droop_percent: @droop_percent,
    fails_after: none,
  }

  drawn.machine("A", mains.nominal())
}

type Percent = Int where 0 <= it <= 100

fn join_share_and_stop(machines: [Machine], mains: Mains, percent: Percent, seed: Int) {
  var bench = Bench(machines, mains, seed)
  capacity = machines.sum(machine => machine.rating())
  demand = Demand { now: capacity * percent / 100, peak: capacity }

  // The second round uses the delays that the first has learned.
  for _ in 0..2 {
    bench.run_until_closed(demand, machines.size)
    bench.run(demand, 2m)
    for at in 0..machines.size {
      expect (bench.loading(at) * 100.0 - F64(percent)).abs() < 1.0
    }

    expect (bench.plant.hertz() - F64(mains.hertz())).abs() < 0.01
    expect (Int(bench.plant.readings.supply.voltage) - mains.nominal().voltage).abs() < 1000
    bench.run_until_closed(flat(0), 0)
    bench.run(flat(0), 1s)
  }
}

test "mismatched machines join in step, share by rating and unload" (
  sets: [Mismatched; 3],
  mains: Mains,
  percent: Percent,
  seed: u16,
) {
  join_share_and_stop(sets.map(set => set.machine(mains)), mains, percent, seed)
}

test "a machine that overshoots isn't closed as it sweeps through the right speed" {
  machines = [
    Machine { ..standard, kw: 1, hertz: 53.95, breaker_ms: 144, droop_percent: 2.01 },
    Machine { ..standard, kw: 1, hertz: 50.05, breaker_ms: 480, droop_percent: 3.61 },
    Machine { ..standard, kw: 6.279, breaker_ms: 20, droop_percent: 2 },
  ]
  join_share_and_stop(machines, :fifty, 1, 1)
}

// How many millihertz above nominal a slow machine runs with its throttle at the stop.
type Reach = Int where 0 <= it <= 150

data Slow { reach: Reach, breaker_ms: BreakerMs, droop_percent: DroopPercent }

fn Slow.machine(self, mains: Mains) -> Machine {
  hertz = ratings.Hertz.units(((mains.nominal().frequency + @reach) * 10).ceil_div(11))
  Machine { ..standard, hertz, breaker_ms: @breaker_ms, droop_percent: @droop_percent }
}

// A standard machine carries a steady load, and the others haven't been called.
fn bench_with_spares(spares: [Machine], mains: Mains, seed: Int) -> Bench {
  first = Machine { ..standard, hertz: mains.setting() }
  var bench = Bench([first] + spares, mains, seed)
  bench.run(flat(40 * kw), 1m)
  bench
}

// Calls the spares until each has joined or been retired, and then releases them. Returns the slip
// at which each of those that joined was last ordered closed.
fn Bench.call_spares(edit self) -> List<Int> {
  var slips = List.filled(@machines.size, 0)
  deadline = @panel.uptime + 10m
  while @panel.units.any(unit => unit.stage is not (:closed(_) | :out_of_service)) {
    expect @panel.uptime < deadline
    @step(Demand { now: 40 * kw, peak: @machines.size * 100 * kw })
    for at, unit in @panel.units {
      if unit.event is some(:close_ordered(:live_supply(prediction, _))) {
        slips[at] = prediction.slip
      }
    }
  }

  var joined = List<Int>()
  for at in 1..@machines.size {
    if @panel.units[at].stage is :closed(_) { joined.push(slips[at]) }
  }

  @run_until_closed(flat(40 * kw), 1)
  @run(flat(40 * kw), 30s)
  joined
}

fn call_twice(slow: Slow, mains: Mains, seed: Int) {
  var bench = bench_with_spares([slow.machine(mains)], mains, seed)
  untimed = bench.call_spares()
  timed = bench.call_spares()
  if slow.reach >= 40 { expect untimed.size == 1 }
  expect timed.size == untimed.size

  // It may close a little before its speed has quite leveled off.
  if slow.reach >= 100 { expect (timed[0] - 100).abs() <= 20 }
}

test "a machine that can run 0.04 Hz fast joins, and any that has joined does so again" (
  slow: Slow,
  mains: Mains,
  seed: u16,
) {
  call_twice(slow, mains, seed)
}

test "a slow machine joins as it should, timed or not, on each side of every slip that matters" {
  reach = each(19, 20, 21, 22, 23, 39, 40, 41, 60, 79, 80, 99, 100)
  call_twice(Slow { reach, breaker_ms: 200, droop_percent: 4 }, each_mains(), each(0..4))
}

// Tests the second machine's breaker before the black start.
fn Bench.test_spare(edit self) {
  expect @order_spare(:test, flat(0)) is :accepted(_)
  @run(flat(0), 1s)
  expect @panel.units[1].delay.is_learned
}

test "a machine that would have joined untimed also joins after a test" (
  slow: Slow,
  mains: Mains,
  seed: u16,
) {
  var untimed = bench_with_spares([slow.machine(mains)], mains, seed)
  var tested = Bench(untimed.machines, mains, seed)
  tested.test_spare()
  tested.run(flat(40 * kw), 1m)
  expect tested.call_spares().size >= untimed.call_spares().size
}

test "machines that can only just run 0.04 Hz fast aren't retired while they wait their turns" (
  seed: u16,
) {
  // With their throttles at the stops, these run at 50.0401, 50.05 and 50.04 Hz.
  settings: [ratings.Hertz; 6] = [45.491, 45.5, 55.6, 45.491, 45.5, 55.6]
  var bench = bench_with_spares(settings.map(hertz => Machine { ..standard, hertz }), :fifty, seed)
  for _ in 0..2 { expect bench.call_spares().size == settings.size }
}

// The load heads for `before`, and turns toward `after` about when the second machine's breaker
// would have been ordered closed.
fn join_as_load_turns(take bench: Bench, before: Load, after: Load, offset: Duration) {
  bench.run(flat(80 * kw), 1m)
  var rehearsal = copy bench
  while rehearsal.panel.units[1].stage is not :closing(_) {
    expect rehearsal.panel.uptime < bench.panel.uptime + 4m
    rehearsal.step(Demand { now: before, peak: 100 * kw })
  }

  until_turn = rehearsal.panel.uptime + offset - bench.panel.uptime
  bench.run(Demand { now: before, peak: 100 * kw }, until_turn)
  bench.run_until_closed(Demand { now: after, peak: 100 * kw }, 2)
  expect bench.plant.contact_degrees(1) is some(degrees) and degrees.abs() <= 10.0
}

test "the contacts meet in step however the load turns around the time of the order" {
  mains = each_mains()
  hertz = mains.setting()

  // The most droop lets the load move the supply furthest.
  machines = [
    Machine { ..standard, hertz, droop_percent: 8 },
    Machine { ..standard, hertz, breaker_ms: each(20, 260, 500) },
  ]
  (before, after) = each((0, 100), (100, 0), (80, 0), (80, 100))
  offset = each(-400ms, -200ms, 0ms, 200ms)
  join_as_load_turns(Bench(machines, mains), before * kw, after * kw, offset)
}

test "a timed machine with less than the usual slip joins in step, however the load turns" {
  mains = each_mains()
  first = Machine { ..standard, hertz: mains.setting(), droop_percent: 8 }
  slow = Slow { reach: each(40, 75), breaker_ms: 500, droop_percent: 4 }
  var bench = Bench([first, slow.machine(mains)], mains)
  bench.run(flat(40 * kw), 1m)
  expect bench.call_spares().size == 1

  (before, after) = each((0, 100), (100, 0), (80, 0), (80, 100))
  join_as_load_turns(bench, before * kw, after * kw, each(-400ms, -200ms, 0ms, 200ms))
}

test "an order to close is withdrawn if any engine fails while the breaker is moving" {
  var bench = Bench([standard, standard, standard])
  demand = flat(190 * kw)
  bench.run(flat(150 * kw), 2m)
  while bench.panel.units[2].stage is not :closing(_) { bench.step(demand) }
  bench.plant.fail_engine(each(0..3))
  bench.run(demand, 40ms)
  expect bench.panel.units[2].event == :withdrawn(:engine_failed)
  bench.run(demand, 2s)
  expect not bench.is_closed(2)
  bench.run_until_closed(demand, 2)
}

test "a technician's close shuts the interlock for the rest of its cycle, and the next 3 s" {
  var bench = Bench([standard, standard])
  bench.run_until_closed(flat(90 * kw), 1)
  own = standard.settings()
  loop {
    expect bench.panel.uptime < 5m

    // The controller matches the machine, and a technician takes it at the first chance to close.
    var panel = copy bench.panel
    readings = bench.plant.readings
    panel.measure(readings)
    _ = panel.obey(1, :start, own, readings, flat(90 * kw))
    if panel.obey(1, :close, own, readings, flat(90 * kw)) is :accepted(_) {
      expect bench.is_closed(0) and panel.interlock(readings) is :busy
      expect panel.settled_at == panel.uptime + 3s
      break
    }

    bench.step(flat(90 * kw))
  }
}

// In millihertz. Nearer to the limit, a timer's jitter can put a reading outside it.
type SafeSlip = Int where 20 <= it <= 195

// Tries a close in each cycle of one whole turn, each on a copy of the bench.
fn close_all_round(take bench: Bench, slip: Int, demand: Demand) {
  bench.test_spare()
  bench.run(demand, 90s)
  _ = bench.order_spare(:start, demand)
  _ = bench.order_spare(:speed(slip), demand)
  bench.run(demand, 15s)

  var joinings = 0
  for _ in 0..=bench.panel.nominal.frequency / slip.abs() {
    var trial = copy bench
    bench.step(demand)
    answer = trial.order_spare(:close, demand)
    :accepted(some(:close_ordered(:live_supply(prediction, _)))) = answer else {
      expect answer is :refused(:unsafe(_, :mismatch(:phase(_))))
      continue
    }

    while trial.panel.units[1].stage is :closing(_) { trial.step(demand) }
    if trial.is_closed(1) {
      joinings += 1
    } else {
      // Only an order at the very edge of the 5° can drift out of it.
      expect trial.panel.units[1].event is some(:withdrawn(:drifted(:phase(_))))
      expect (prediction.phase.abs() + prediction.doubt) * 360 > 4 * wiring.turn
    }
  }

  expect joinings > 0
}

test "on a steady supply, only the phase keeps a fast or a slow machine from being joined" (
  slip: SafeSlip,
  breaker_ms: BreakerMs,
  mains: Mains,
  percent: Percent,
  seed: u16,
) {
  first = Machine { ..standard, hertz: mains.setting() }
  bench = Bench([first, Machine { ..first, breaker_ms }], mains, seed)

  // The first machine is always needed, and the second never is.
  close_all_round(bench, each(slip, -slip), Demand { now: percent * kw * 7 / 10, peak: 70 * kw })
}

// Runs until the first machine has claimed the supply or been retired, and returns whether it
// claimed it.
fn Bench.black_start(edit self, deadline: Duration) -> Bool {
  var speeds = List<Int>()
  while @panel.units[0].stage is not (:closing(_) | :out_of_service) {
    expect @panel.uptime < deadline
    now = @plant.readings.now
    @step(flat(20 * kw))
    if @panel.units[0].meter.wave(now) is some(wave) { speeds.push(wave.frequency) }
  }

  if @panel.units[0].stage is :out_of_service { return false }

  // For a second, its speed has been within 0.02 Hz of nominal or of what it is now.
  nominal = @panel.nominal.frequency
  second = speeds.last_items(nominal / 1000)
  expect [nominal, speeds[speeds.size - 1]].any(
    aim => second.all(speed => (speed - aim).abs() <= 20)
  )
  true
}

// `reach` is how many millihertz from nominal the machine runs with its throttle at the stop.
fn check_black_start(reach: Int, droop_percent: DroopPercent, mains: Mains, seed: Int) {
  // The file of ratings allows nothing so fast that it couldn't come down to 60 Hz.
  tenths = if reach > 0 and mains is :fifty { 9 } else { 11 }
  hertz = ratings.Hertz.units(((mains.nominal().frequency + reach) * 10 + tenths / 2) / tenths)
  var bench = Bench([Machine { ..standard, hertz, droop_percent }], mains, seed)

  // Even if jitter puts some of its readings within limits, it gives way after its minute.
  has_claimed = bench.black_start(80s)
  if reach.abs() <= 198 or (reach > 0 and tenths == 11) {
    expect has_claimed and bench.panel.uptime < 27s
  } else if reach.abs() >= 203 {
    expect not has_claimed
  }
}

type Offset = Int where -400 <= it <= 400

test "a lone machine claims the dead supply if it can come within 0.2 Hz, and is retired if not" (
  reach: Offset,
  droop_percent: DroopPercent,
  mains: Mains,
  seed: u16,
) {
  check_black_start(reach, droop_percent, mains, seed)
}

test "a lone machine claims the dead supply or is retired, on each side of every limit" {
  reach = each(19, 20, 21, 198, 199, 200, 201, 202, 203) * each(1, -1)
  check_black_start(reach, 4, each_mains(), each(0..4))
}

test "a machine at its stop isn't retired while tests keep it from the dead supply" {
  var bench = Bench([Machine { ..standard, hertz: each(45.4, 55.7) }, standard])
  while bench.panel.uptime < 2m { _ = bench.order_spare(:test, flat(20 * kw)) }
  expect bench.black_start(2m + 7s)
}

test "a machine that can't match a live supply claims it, however late in its minute that dies" {
  var bench = bench_with_spares([Machine { ..standard, hertz: each(45.4, 55.7) }], :fifty, 1)
  demand = Demand { now: 40 * kw, peak: 200 * kw }
  var rehearsal = copy bench
  while rehearsal.panel.units[1].stage is not :out_of_service { rehearsal.step(demand) }

  bench.run(demand, rehearsal.panel.uptime - bench.panel.uptime - each(200ms, 1s, 3s, 30s))
  bench.plant.fail_engine(0)
  bench.run(demand, 7s)
  expect bench.is_closed(1)
}
