// Words the log's lines.
import ./control/closing { Attempt, Refusal, Withdrawal }
import ./control/manual { Denial, Order, View }
import ./control/synchronizer {
  Mismatch, Prediction, max_phase_degrees, max_slip_millihertz, max_voltage_percent,
}
import ./control/delay { Delay }
import ./control/unit { Event }
import ./day_time { Instant }
import ./service { Change }
import ./station { Reply, Station }
import ./wiring { Micros, Milliwatts, turn }

// Each of these is the reason in more than one kind of line.
const supply_busy_text = "another machine is joining or leaving"
const supply_live_text = "the supply is live"
const overdue_text = "a zero crossing is overdue"

// The line for what has just happened to the machine at `at`.
pub fn machine_line(station: Station, at: Size, event: Event) -> Text {
  delay = station.panel.units[at].delay
  output = kilowatts(station.plant.readings.machines[at].output.real)
  (kind, detail): (Str, Text) = match event {
    :started => ("start", "engine started")
    :refused(attempt, refusal) => ("refuse", refusal_text(attempt, refusal))
    :gave_up => ("retire", "it can't be matched to the supply, and is out of service")
    :close_ordered(attempt) => ("close", order_text(attempt, delay))
    :joined(took) => ("join", joining_text(took, station.plant.contact_degrees(at), delay))
    :timed(took) => ("timed", "contacts met {timing_text(took, delay)}")
    :load_shared => ("transfer", "has its share; {outputs(station)}")
    :unloading => ("transfer", "unloading {output} to shut down")
    :reloading => ("transfer", "needed again, and taking load back")
    :kept_on => ("transfer", "needed again, so it stays on")
    :open_ordered => ("open", "unloaded to {output}, so its breaker is ordered open")
    :failed => ("retire", "its engine has failed, and it's out of service")
    :tripped => ("trip", "its engine has failed at {output}, so its breaker is ordered open")
    :withdrawn(why) => ("refuse", "{withdrawal_text(why)}, so the order to close is withdrawn")
    :opened => ("transfer", "off the supply; {outputs(station)}")
    :stopped => ("stop", "engine stopped")
  }

  line(station.time, kind, "{station.machines[at].name}: {detail}")
}

pub fn order_line(station: Station, reply: Reply) -> Text {
  outcome = match reply.answer {
    :accepted(_) => "accepted"
    :shown(view) => "accepted: {view_text(view)}"
    :refused(denial) => "refused: {denial_text(denial)}{advice(station, denial)}"
  }

  name = station.machines[reply.entry.machine].name
  line(station.time, "order", "{name}: {order_words(reply.entry.order)} {outcome}")
}

pub fn supply_line(station: Station, change: Change) -> Text {
  load = kilowatts(min(station.panel.load, station.demand))
  match change {
    :blackout => line(station.time, "BLACKOUT", "no machine is left on the supply")
    :served => line(station.time, "serve", "the whole demand of {load} is connected")
    :shedding =>
      line(station.time, "shed", "demand has outrun the machines on the supply, at {load}")
  }
}

fn line(time: Duration, kind: Str, detail: Str) -> Text {
  "{Instant { since_midnight: time }}  {kind.pad_end(8)}  {detail}"
}

fn order_words(order: Order) -> Text {
  match order {
    :start => "start"
    :speed(millihertz) => "speed {hertz(millihertz)}"
    :volts(millivolts) => "volts {volts(millivolts)}"
    :close => "close"
    :stop => "stop"
    :auto => "auto"
    :look => "look"
    :test => "test"
  }
}

fn view_text(view: View) -> Text {
  rest = if view.phase is some(phase) {
    ", {signed(degrees(phase), 1)}° from the supply"
  } else {
    " from nominal"
  }

  delay = "{source(view.delay)} delay {millis(view.delay.expected)}"
  "{volts(view.voltage_gap)}, {hertz(view.slip)}{rest}; {delay}"
}

fn denial_text(denial: Denial) -> Text {
  match denial {
    :out_of_service => "it's out of service"
    :breaker_moving => "its breaker is moving"
    :not_in_hand => "it isn't in hand"
    :not_running => "its engine isn't running"
    :running => "its engine is running"
    :supply_live => supply_live_text
    :supply_busy => supply_busy_text
    :on_supply => "it's on the supply"
    :past_stop => "that would pass the 10% stop"
    :warming_up => "its engine is warming up"
    :no_wave => "it shows no wave"
    :no_supply_wave => "the supply's wave hasn't been measured yet"
    :unpredicted(none) => overdue_text
    :unpredicted(some(mismatch)) => mismatch_text(mismatch)
    :unsafe(attempt, refusal) => refusal_text(attempt, refusal)
    :voltage_leaving(gap) =>
      "voltage is about to be off by {volts(gap)}, limit {max_voltage_percent}%"
    :needed(staying, need) =>
      "the machines that stay are rated for {kilowatts(staying)}, and {kilowatts(need)} is needed"
  }
}

fn advice(station: Station, denial: Denial) -> Text {
  :unsafe(:live_supply(prediction, _), :mismatch(:phase(_))) = denial else return ""
  best = prediction.best_time(station.time, station.nominal) else return ""
  "; the nearest best time to order is {Instant { since_midnight: best }}"
}

fn order_text(attempt: Attempt, delay: Delay) -> Text {
  :live_supply(prediction, voltage_gap) = attempt else return "claims the dead supply"
  gaps = "{volts(voltage_gap)}, {hertz(prediction.slip)}, {signed(degrees(prediction.phase), 1)}°"
  "ordered {millis(delay.expected)} early ({source(delay)}) at {gaps}{age_text(prediction)}"
}

fn joining_text(took: Micros, contact_degrees: F64?, delay: Delay) -> Text {
  place = if contact_degrees is some(lead) { "at {signed(lead, 1)}°" } else { "on a dead supply" }
  "contacts met {place} {timing_text(took, delay)}"
}

fn timing_text(took: Micros, delay: Delay) -> Text {
  "after {millis(took)}; learned delay {millis(delay.expected)}"
}

fn refusal_text(attempt: Attempt, refusal: Refusal) -> Text {
  reason = match refusal {
    :mismatch(mismatch) => mismatch_text(mismatch)
    :supply_claimed => "another machine has claimed it"
    :breaker_test => "another machine's breaker is being tested"
    :supply_busy => supply_busy_text
    :speed_unsettled => "its speed hasn't settled"
  }

  match attempt {
    :dead_supply => "the supply is dead, but {reason}"
    :live_supply(prediction, _) => reason + age_text(prediction)
  }
}

fn withdrawal_text(withdrawal: Withdrawal) -> Text {
  match withdrawal {
    :engine_failed => "an engine has failed"
    :crossing_overdue => overdue_text
    :drifted(mismatch) => mismatch_text(mismatch)
    :supply_live => supply_live_text
  }
}

fn mismatch_text(mismatch: Mismatch) -> Text {
  match mismatch {
    :voltage(gap) => "voltage is off by {volts(gap)}, limit {max_voltage_percent}%"
    :frequency(slip) =>
      "frequency is off by {hertz(slip)}, limit {thousandths(max_slip_millihertz)} Hz"
    :phase(worst) =>
      "phase could be off by {degrees(worst).to_fixed(1)}°, limit {max_phase_degrees}°"
  }
}

fn source(delay: Delay) -> Str {
  if delay.is_learned { "learned" } else { "guessed" }
}

fn age_text(prediction: Prediction) -> Text { " [crossings {millis(prediction.age)} old]" }

fn outputs(station: Station) -> Text {
  var parts = List<Text>()
  for at, reading in station.plant.readings.machines {
    if reading.closed_at is none { continue }
    parts.push("{station.machines[at].name} {kilowatts(reading.output.real)}")
  }

  if parts.is_empty() { "no machine is left on it" } else { parts.join(", ") }
}

fn degrees(angle: Int) -> F64 { F64(angle) * 360.0 / F64(turn) }
fn thousandths(count: Int) -> F64 { F64(count) / 1000.0 }
fn volts(millivolts: Int) -> Text { "{signed(thousandths(millivolts), 1)} V" }
fn hertz(millihertz: Int) -> Text { "{signed(thousandths(millihertz), 3)} Hz" }
fn millis(micros: Micros) -> Text { "{thousandths(micros).to_fixed(1)} ms" }
fn kilowatts(power: Milliwatts) -> Text { "{signed(F64(power) / 1.0e6, 1).trim_prefix("+")} kW" }

// What rounds to zero gets no minus sign.
fn signed(value: F64, places: Int) -> Text {
  digits = value.abs().to_fixed(places)
  if value < 0.0 and digits != 0.0.to_fixed(places) { "-{digits}" } else { "+{digits}" }
}

expect [-0.06, -0.04, 1.26].map(value => signed(value, 1)) == ["-0.1", "+0.0", "+1.3"]
expect line(13h + 5m + 7020ms, "join", "A") == "13:05:07.020  join      A"
