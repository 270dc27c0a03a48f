// Runs a whole day, logs it and sums it up.
import ./control/unit { Event }
import ./log
import ./station { Reply, Station }

// How the technicians did with one machine.
pub data Debrief {
  name: Text,
  orders: Int = 0,
  refused: Int = 0,
  joinings: Int = 0,
  worst_degrees: F64 = 0.0,
  is_closing: Bool = false,  // an accepted order to close is still on its way
}

pub data Summary {
  joinings: Int = 0,
  worst_degrees: F64 = 0.0,
  refusals: Int = 0,
  shutdowns: Int = 0,
  trips: Int = 0,
  blackouts: Int = 0,
  hertz_range: (F64, F64)? = none,  // while the supply was live
  demanded_kwh: F64 = 0.0,
  unserved_kwh: F64 = 0.0,
  debriefs: Map<Int, Debrief> = Map(),  // by place in the list of machines
}

pub fn run(take station: Station, print: fn(Str)) -> Summary {
  // No cycle goes unlogged.
  claim after Station.step returned _ { log_cycle called }
  claim before Station.step { Station.step.calls.size == log_cycle.calls.size }

  var summary = Summary {}
  while not station.is_finished() {
    station.step()
    log_cycle(station, edit summary, print)
    summary.measure(station)
  }

  summary
}

fn log_cycle(station: Station, edit summary: Summary, print: fn(Str)) {
  // Each machine's event is logged once, in the order of the machines.
  spec units = station.panel.units
  claim log_event.calls.size == units.count(unit => unit.event is not none)
  claim before log_event(_, at, event, _) {
    at < units.size
      and units[at].event == event
      and log_event.calls.size == units[..at].count(unit => unit.event is not none)
  }

  // Before those, each order gets one line, in the order that they were answered.
  claim log_order.calls.size == station.replies.size
  claim before log_order(_, reply, _) {
    station.replies.get(log_order.calls.size) == reply
      and log_event.calls.size == 0
      and log_effects.calls.size == 0
  }

  // What they did to each machine is logged too.
  claim log_effects.calls.size == units.size
  claim before log_effects(_, at, _) { at == log_effects.calls.size }

  for reply in station.replies {
    log_order(station, reply, print)
    summary.count_order(reply, station.machines[reply.entry.machine].name)
  }

  for at, unit in station.panel.units {
    log_effects(station, at, print)
    event = unit.event else continue
    log_event(station, at, event, print)
    summary.count(event, station.plant.contact_degrees(at))
    if edit summary.debriefs.get(at) is some(debrief) {
      debrief.count(event, station.plant.contact_degrees(at))
    }
  }

  if station.change is some(change) { print(log.supply_line(station, change)) }
}

fn log_order(station: Station, reply: Reply, print: fn(Str)) {
  print(log.order_line(station, reply))
}

// Logs what this cycle's orders did to one machine, which came before what the controller did.
fn log_effects(station: Station, at: Size, print: fn(Str)) {
  claim log.machine_line.calls.size == station.replies.count(
    reply => reply.entry.machine == at and reply.answer is :accepted(some(_))
  )

  for reply in station.replies {
    if reply.entry.machine == at and reply.answer is :accepted(some(event)) {
      print(log.machine_line(station, at, event))
    }
  }
}

fn log_event(station: Station, at: Size, event: Event, print: fn(Str)) {
  print(log.machine_line(station, at, event))
}

fn Summary.count_order(edit self, reply: Reply, name: Str) {
  edit debrief = @debriefs.get_or_insert(reply.entry.machine, Debrief { name })
  debrief.orders += 1
  if reply.answer is :refused(_) { debrief.refused += 1 }
  if reply.answer is :accepted(some(:close_ordered(_))) { debrief.is_closing = true }
}

// The last row may hand a machine back while its breaker is on its way, and that joining counts
// too.
fn Debrief.count(edit self, event: Event, contact_degrees: F64?) {
  if not replace(edit @is_closing, false) or event is not :joined(_) { return }
  @joinings += 1
  if contact_degrees is some(degrees) { @worst_degrees = max(@worst_degrees, degrees.abs()) }
}

fn Summary.count(edit self, event: Event, contact_degrees: F64?) {
  match event {
    :joined(_) => {
      @joinings += 1
      if contact_degrees is some(degrees) { @worst_degrees = max(@worst_degrees, degrees.abs()) }
    }
    :refused(_, _) | :withdrawn(_) => @refusals += 1
    :open_ordered => @shutdowns += 1
    :tripped => @trips += 1
    else => {}
  }
}

fn Summary.measure(edit self, station: Station) {
  kwh_per_milliwatt = F64(station.nominal.cycle()) / 3.6e15
  @demanded_kwh += F64(station.demand) * kwh_per_milliwatt
  @unserved_kwh += F64(max(station.demand - station.panel.load, 0)) * kwh_per_milliwatt
  if station.change is some(:blackout) { @blackouts += 1 }
  if not station.plant.is_live() { return }

  hertz = station.plant.hertz()
  (lowest, highest) = @hertz_range else (hertz, hertz)
  @hertz_range = (min(lowest, hertz), max(highest, hertz))
}

pub fn Summary.text(self) -> Text {
  frequency = if @hertz_range is some((lowest, highest)) {
    "{lowest.to_fixed(2)} to {highest.to_fixed(2)} Hz"
  } else {
    "the supply was never live"
  }

  var text = """
    joinings   {joinings_text(@joinings, @worst_degrees)}
    refusals   {@refusals}
    shutdowns  {@shutdowns} normal, {@trips} tripped
    blackouts  {@blackouts}
    frequency  {frequency}
    energy     {@demanded_kwh.to_fixed(1)} kWh demanded, {@unserved_kwh.to_fixed(1)} kWh unserved
    """
  for entry in @debriefs.entry_list().sorted_by(each => each.key) {
    text.add("\ndebrief    {entry.value.text()}")
  }

  text
}

fn Debrief.text(self) -> Text {
  joinings = joinings_text(@joinings, @worst_degrees)
  "{@name}: orders {@orders}, refused {@refused}, joinings by hand {joinings}"
}

fn joinings_text(count: Int, worst_degrees: F64) -> Text {
  "{count}, the worst {worst_degrees.to_fixed(1)}° out of phase"
}
