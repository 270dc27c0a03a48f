// Answers a technician's orders to one machine.
part of unit

// An accepted order comes with what it has caused, if that's something for the log.
pub type Answer = accepted(Event?) | shown(View) | refused(Denial)

// What the center needs, and the ratings of the other healthy machines that are staying on.
pub data Relief { need: Load, staying: Milliwatts }

// Call this between `measure` and `step`.
pub fn Unit.obey(
  edit self,
  order: Order,
  own: Settings,
  reading: MachineReading,
  supply: Supply,
  relief: Relief,
) -> Answer {
  claim if result is not :accepted(_) or order is :look { self == old self }
  claim did_as_told(old self, self, order, result, supply.now)
  claim closed_safely(old self, self, reading, supply)
  claim stopped_safely(old self, self, reading)
  claim if result is :accepted(_) {
    @mode == match order {
      :start => Mode.kept_running
      :stop => Mode.stopping
      :auto => Mode.automatic
      else => old @mode
    }
  }

  claim if order is :stop and @stage is :closed(_) {
    (result is :accepted(_)) == (not reading.has_failed and relief.need <= relief.staying)
  }

  claim if order is :test {
    (result is :accepted(_))
      == (old @stage is :stopped
        and not reading.has_failed
        and reading.closed_at is none
        and supply.reads_dead()
        and supply.interlock is :vacant | :testing)
  }

  if order is not :look and @hindrance(reading) is some(denial) { return :refused(denial) }
  if order is :speed(_) | :volts(_) | :close and @bar_to_handling() is some(denial) {
    return :refused(denial)
  }

  match order {
    :start => @start_by_hand(supply)
    :speed(millihertz) => @move_throttle(millihertz, own, supply)
    :volts(millivolts) => @move_regulator(millivolts, own)
    :close => @close_by_hand(own, reading, supply)
    :stop => @stop_by_hand(relief)
    :auto => {
      @hand_back(supply.uptime)
      :accepted(none)
    }
    :look => @look(reading, supply)
    :test => @test_breaker(supply)
  }
}

pub fn Unit.hand_back(edit self, uptime: Duration) {
  // What the matcher saw before the machine was taken in hand is stale.
  if @is_in_hand() and @stage is :standing_by(_) { @stage = :standing_by(Matcher(uptime)) }
  @mode = :automatic
}

// Orders are answered before the controller acts, so the readings may be ahead of the stage.
fn Unit.hindrance(self, reading: MachineReading) -> Denial? {
  if @stage is :out_of_service or reading.has_failed { return :out_of_service }
  if @stage is :closed(_) { return none }
  if @is_engaged() or reading.closed_at is not none { :breaker_moving } else { none }
}

fn Unit.bar_to_handling(self) -> Denial? {
  if not @is_in_hand() { return :not_in_hand }
  if @stage is :closed(_) { return :on_supply }
  if @stage is :stopped or @mode is :stopping { :not_running } else { none }
}

fn Unit.start_by_hand(edit self, supply: Supply) -> Answer {
  @mode = :kept_running
  if @stage is not :stopped { return :accepted(none) }
  @start_engine(supply.uptime)
  :accepted(:started)
}

fn Unit.move_throttle(edit self, millihertz: Int, own: Settings, supply: Supply) -> Answer {
  @trims.throttle = trims.moved(@trims.throttle, u32(own.frequency), millihertz, matching_travel)
    else return :refused(:past_stop)

  // The engine takes a moment to respond, and until then its slip only seems to be holding.
  if @meter.wave(supply.now) is some(wave)
      and not steadiness.is_near(own.nudged(@trims).frequency, wave.frequency) {
    @steadiness.forget()
  }

  :accepted(none)
}

fn Unit.move_regulator(edit self, millivolts: Int, own: Settings) -> Answer {
  @trims.regulator = trims.moved(@trims.regulator, own.voltage, millivolts, matching_travel)
    else return :refused(:past_stop)
  :accepted(none)
}

fn Unit.close_by_hand(edit self, own: Settings, reading: MachineReading, supply: Supply) -> Answer {
  if @stage is :warming_up(until) and supply.uptime < until { return :refused(:warming_up) }
  wave = @meter.wave(supply.now) else return :refused(:no_wave)
  slip = supply.slip(wave) else return :refused(:no_supply_wave)
  voltage = reading.terminals.voltage
  has_held = @steadiness.has_held(supply.nominal)
  trial = closing.judge(wave, voltage, has_held, @delay, supply) else {
    mismatch = synchronizer.level_mismatch(supply.voltage_gap(voltage), slip, supply.nominal)
    return :refused(:unpredicted(mismatch))
  }

  if trial.refusal is some(refusal) { return :refused(:unsafe(trial.attempt, refusal)) }

  // The voltage lags behind the regulator too.
  coming_gap = supply.voltage_gap(own.nudged(@trims).voltage)
  if not synchronizer.is_voltage_near(coming_gap, supply.nominal) {
    return :refused(:voltage_leaving(coming_gap))
  }

  @stage = :closing(supply.now)
  :accepted(:close_ordered(trial.attempt))
}

// On the supply, `step` does the unloading, so that it waits its turn as any other transfer does.
fn Unit.stop_by_hand(edit self, relief: Relief) -> Answer {
  if @stage is :closed(_) and relief.staying < relief.need {
    return :refused(:needed(relief.staying, relief.need))
  }

  @mode = :stopping
  if @stage is :closed(_) | :stopped { return :accepted(none) }
  @stage = :stopped
  :accepted(:stopped)
}

fn Unit.look(self, reading: MachineReading, supply: Supply) -> Answer {
  wave = @meter.wave(supply.now) else return :refused(:no_wave)
  view = manual.view(wave, reading.terminals.voltage, @delay, supply)
    else return :refused(:no_supply_wave)
  :shown(view)
}

// The contacts really meet, so the supply has to be dead, and to stay dead until they've parted.
fn Unit.test_breaker(edit self, supply: Supply) -> Answer {
  if @stage is not :stopped { return :refused(:running) }
  if not supply.is_dead() { return :refused(:supply_live) }
  if supply.interlock is not (:vacant | :testing) { return :refused(:supply_busy) }
  @stage = :testing(supply.now)
  :accepted(none)
}
