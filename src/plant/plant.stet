// The simulated power station: generators that feed one busbar and its load, a cycle at a time.
import math { tau }
import random { Rng }
import ../ratings { Machine }
import ../wiring { Controls, Load, MachineReading, Millivolts, Nominal, Power, Readings, Sensor }
import ./generator { Generator, reactance }
import ./timer { Timer, centered }

// The load's reactive power for each unit of real power, which is a power factor of 0.9.
const load_reactive_ratio = 0.484

// How hard a damper winding pulls its rotor toward the speed of the others.
const damping = 30.0

type Busbar { voltage: F64 = 0.0, phase: F64 = 0.0, speed: F64 = 0.0 }

pub type Plant {
  pub readonly readings: Readings,
  nominal: Nominal,
  generators: List<Generator>,
  busbar: Busbar = Busbar {},
  timer: Timer,
  rng: Rng,
}

// The seed chooses the rotors' first angles, the counter's first value and all the jitter.
pub fn Plant.new(machines: [Machine], nominal: Nominal, seed: Int) -> Plant {
  var rng = random.new(seed)
  generators = machines.map(machine => Generator(machine, nominal, rng.float()))
  readings = Readings {
    now: u32.wrap(rng.next()),
    supply: Sensor {},
    machines: List.filled(machines.size, MachineReading {}),
  }

  Plant { readings, nominal, generators, timer: Timer(), rng }
}

pub fn Plant.is_live(self) -> Bool { @busbar.voltage > 0.0 }
pub fn Plant.hertz(self) -> F64 { @busbar.speed * @nominal_hertz() }

// How far a machine really led the supply when its contacts last met, unless the supply was dead.
pub fn Plant.contact_degrees(self, machine: Size) -> F64? {
  @generators[machine].contact_angle.map(turns => turns * 360.0)
}

pub fn Plant.fail_engine(edit self, machine: Size) { @generators[machine].has_failed = true }

// Runs for one cycle. `load` is what the center would draw at the nominal voltage.
pub fn Plant.step(edit self, load: Load, controls: fn(Size) -> Controls) {
  @move_machines(controls)
  @busbar = solve_busbar(@generators, F64(load))
  for edit generator in @generators { draw_power(edit generator, @busbar) }
  @take_readings()
}

fn Plant.nominal_hertz(self) -> F64 { F64(@nominal.frequency) * 1.0e-3 }

fn Plant.move_machines(edit self, controls: fn(Size) -> Controls) {
  cycle = @nominal.cycle()
  hertz = @nominal_hertz()
  is_live = @is_live()
  for at, edit generator in @generators {
    orders = controls(at)
    generator.breaker.order(orders.closes_breaker, edit @rng)
    if generator.breaker.travel(@readings.now, cycle) is some(micros) {
      slipped = (generator.speed - @busbar.speed) * hertz * F64(micros) * 1.0e-6
      lead = centered(generator.phase - @busbar.phase + slipped)
      generator.contact_angle = if is_live { lead } else { none }

      // A quick breaker's test can close it in the very cycle that its engine was stopped.
      if not orders.runs { generator.come_to_rest() }
    }

    generator.spin(orders, F64(cycle) * 1.0e-6, hertz)
  }
}

// Each machine is a voltage behind a reactance, and the load is an admittance. So the busbar's
// voltage is the sum of the short-circuit currents over the sum of the admittances (Millman).
fn solve_busbar(generators: [Generator], load: F64) -> Busbar {
  var x = 0.0, y = 0.0, capacity = 0.0, momentum = 0.0
  for generator in generators {
    if not generator.is_connected() { continue }
    angle = generator.phase * tau
    x += generator.rating * generator.emf * angle.cos()
    y += generator.rating * generator.emf * angle.sin()
    capacity += generator.rating
    momentum += generator.rating * generator.speed
  }

  if capacity == 0.0 { return Busbar {} }

  // This is (x + jy) / (a + jb).
  a = capacity + reactance * load * load_reactive_ratio
  b = reactance * load
  Busbar {
    voltage: ((x * x + y * y) / (a * a + b * b)).sqrt(),
    phase: (y * a - x * b).atan2(x * a + y * b) / tau,
    speed: momentum / capacity,
  }
}

fn draw_power(edit generator: Generator, busbar: Busbar) {
  if not generator.is_connected() {
    (generator.voltage, generator.real, generator.reactive) = (generator.emf, 0.0, 0.0)
    return
  }

  angle = (generator.phase - busbar.phase) * tau
  stiffness = busbar.voltage / reactance
  generator.voltage = busbar.voltage
  generator.real =
    stiffness * generator.emf * angle.sin() + damping * (generator.speed - busbar.speed)
  generator.reactive = stiffness * (generator.emf * angle.cos() - busbar.voltage)
}

fn Plant.take_readings(edit self) {
  start = @readings.now
  cycle = @nominal.cycle()
  for at, edit generator in @generators {
    phase = if generator.is_connected() { @busbar.phase } else { generator.phase }
    generator.timer.follow(phase, generator.voltage, start, cycle, edit @rng)
    @readings.machines[at] = MachineReading {
      terminals: sensor(generator.timer, generator.voltage, @nominal),
      output: Power {
        real: whole(generator.real * generator.rating),
        reactive: whole(generator.reactive * generator.rating),
      },
      closed_at: generator.breaker.closed_at(),
      has_failed: generator.has_failed,
    }
  }

  @timer.follow(@busbar.phase, @busbar.voltage, start, cycle, edit @rng)
  @readings.supply = sensor(@timer, @busbar.voltage, @nominal)
  @readings.now = start +% cycle
}

fn sensor(timer: Timer, voltage: F64, nominal: Nominal) -> Sensor {
  Sensor { capture: timer.capture, voltage: Millivolts(whole(voltage * F64(nominal.voltage))) }
}

fn whole(value: F64) -> Int { value.to_int() else panic("the simulation has diverged") }
