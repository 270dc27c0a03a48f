// Runs a whole day, logs it and sums it up.
import ./control/unit { Event }
import ./log
import ./station { Reply, Station }

// `worst_degrees` is the furthest out of phase that any contacts met on a live supply.
pub data Joinings { count: Int = 0, worst_degrees: F64 = 0.0 }

// How the technicians did with one machine.
pub data Debrief {
  name: Text,
  orders: Int = 0,
  refused: Int = 0,
  joinings: Joinings = Joinings {},
  is_closing: Bool = false,  // an accepted order to close is still on its way
}

pub data Summary {
  joinings: Joinings = Joinings {},
  refusals: Int = 0,
  shutdowns: Int = 0,
  trips: Int = 0,
  blackouts: Int = 0,
  hertz_range: (F64, F64)? = none,  // while the supply was live
  demanded_kwh: F64 = 0.0,
  unserved_kwh: F64 = 0.0,
  debriefs: Map<Int, Debrief> = Map(),  // by place in the list of machines
}

pub fn run(take station: Station, print: fn(Str)) -> Summary {
  // No cycle goes unlogged.
  claim after Station.step returned _ { log_cycle called }
  claim before Station.step { Station.step.calls.size == log_cycle.calls.size }

  var summary = Summary {}
  while not station.is_finished() {
    station.step()
    log_cycle(station, edit summary, print)
    summary.measure(station)
  }

  summary
}

// The claims tell one kind of line from another by counting the calls of `log_order`, `log_effects`
// and `log_event`, so those have to stay functions of their own.
fn log_cycle(station: Station, edit summary: Summary, print: fn(Str)) {
  // Each machine's event is logged once, in the order of the machines.
  spec units = station.panel.units
  claim log_event.calls.size == units.count(unit => unit.event is not none)
  claim before log_event(_, at, event, _, _) {
    at < units.size
      and units[at].event == event
      and log_event.calls.size == units[..at].count(unit => unit.event is not none)
  }

  // Before those, each order gets one line, in the order that they were answered.
  claim log_order.calls.size == station.replies.size
  claim before log_order(_, reply, _, _) {
    station.replies.get(log_order.calls.size) == reply
      and log_event.calls.size == 0
      and log_effects.calls.size == 0
  }

  // What they did to each machine is logged too.
  claim log_effects.calls.size == units.size
  claim before log_effects(_, at, _) { at == log_effects.calls.size }

  for reply in station.replies { log_order(station, reply, edit summary, print) }
  for at, unit in station.panel.units {
    log_effects(station, at, print)
    if unit.event is some(event) { log_event(station, at, event, edit summary, print) }
  }

  if station.change is some(change) { print(log.supply_line(station, change)) }
}

fn log_order(station: Station, reply: Reply, edit summary: Summary, print: fn(Str)) {
  print(log.order_line(station, reply))
  at = reply.entry.machine
  summary.debriefs.get_or_insert(at, Debrief { name: station.machines[at].name }).count_order(reply)
}

// Logs what this cycle's orders did to one machine, which came before what the controller did.
fn log_effects(station: Station, at: Size, print: fn(Str)) {
  claim log.machine_line.calls.size == station.replies.count(
    reply => reply.entry.machine == at and reply.answer is :accepted(some(_))
  )

  for reply in station.replies {
    if reply.entry.machine == at and reply.answer is :accepted(some(event)) {
      print(log.machine_line(station, at, event))
    }
  }
}

fn log_event(station: Station, at: Size, event: Event, edit summary: Summary, print: fn(Str)) {
  print(log.machine_line(station, at, event))
  contact_degrees = station.plant.contact_degrees(at)
  summary.count(event, contact_degrees)
  if edit summary.debriefs.get(at) is some(debrief) { debrief.count(event, contact_degrees) }
}

fn Debrief.count_order(edit self, reply: Reply) {
  @orders += 1
  if reply.answer is :refused(_) { @refused += 1 }
  if reply.answer is :accepted(some(:close_ordered(_))) { @is_closing = true }
}

// The last row may hand a machine back while its breaker is on its way, and that joining counts
// too.
fn Debrief.count(edit self, event: Event, contact_degrees: F64?) {
  if @is_closing and event is :joined(_) { @joinings.add(contact_degrees) }
  @is_closing = false
}

fn Summary.count(edit self, event: Event, contact_degrees: F64?) {
  match event {
    :joined(_) => @joinings.add(contact_degrees)
    :refused(_, _) | :withdrawn(_) => @refusals += 1
    :open_ordered => @shutdowns += 1
    :tripped => @trips += 1
    else => {}
  }
}

fn Joinings.add(edit self, contact_degrees: F64?) {
  @count += 1
  if contact_degrees is some(degrees) { @worst_degrees = max(@worst_degrees, degrees.abs()) }
}

fn Summary.measure(edit self, station: Station) {
  kwh_per_milliwatt = F64(station.nominal.cycle()) / 3.6e15
  @demanded_kwh += F64(station.demand) * kwh_per_milliwatt
  @unserved_kwh += F64(max(station.demand - station.panel.load, 0)) * kwh_per_milliwatt
  if station.change is some(:blackout) { @blackouts += 1 }
  if not station.plant.is_live() { return }

  hertz = station.plant.hertz()
  (lowest, highest) = @hertz_range else (hertz, hertz)
  @hertz_range = (min(lowest, hertz), max(highest, hertz))
}

pub fn Summary.text(self) -> Text {
  frequency = if @hertz_range is some((lowest, highest)) {
    "{lowest.to_fixed(2)} to {highest.to_fixed(2)} Hz"
  } else {
    "the supply was never live"
  }

  var text = """
    joinings   {@joinings.text()}
    refusals   {@refusals}
    shutdowns  {@shutdowns} normal, {@trips} tripped
    blackouts  {@blackouts}
    frequency  {frequency}
    energy     {@demanded_kwh.to_fixed(1)} kWh demanded, {@unserved_kwh.to_fixed(1)} kWh unserved
    """
  for entry in @debriefs.entry_list().sorted_by(each => each.key) {
    text.add("\ndebrief    {entry.value.text()}")
  }

  text
}

fn Debrief.text(self) -> Text {
  "{@name}: orders {@orders}, refused {@refused}, joinings by hand {@joinings.text()}"
}

fn Joinings.text(self) -> Text {
  "{@count}, the worst {@worst_degrees.to_fixed(1)}° out of phase"
}
