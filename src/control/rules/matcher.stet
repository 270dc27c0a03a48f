// The rules for when matching tries to close, and when it gives up. Only claims use these.
part of matcher

// A machine that isn't pausing tries to close at once on a dead supply, and on a live one when its
// predicted lead passes through zero.
pub spec fn Matcher.tries(self, wave: Wave, delay: Delay, supply: Supply) -> Bool {
  if supply.uptime < @next_attempt { return false }
  if supply.reads_dead() { return true }
  @last_lead is some(before)
    and lead(wave, delay, supply) is some(after)
    and (before < 0 <= after or after < 0 <= before)
    and (after - before).abs() * 2 < turn
}

// How far the machine would lead the supply if the order were given half a cycle from now.
spec fn lead(wave: Wave, delay: Delay, supply: Supply) -> Int? {
  prediction = try synchronizer.predict(wave, try supply.wave, delay, supply.nominal)
  prediction.phase + prediction.slip * (turn / supply.nominal.frequency) / 2
}

// A machine with a wave is given up only if its voltage is out of limits, or its throttle has no
// travel left. On a live supply, that stop has to be what keeps it from running 0.04 Hz fast. Once
// its breaker is timed, anything from 0.02 to 0.1 Hz will do, since an untimed one can join at
// 0.02 Hz.
spec fn may_give_up(
  trims: Trims,
  wave: Wave,
  voltage: Millivolts,
  delay: Delay,
  supply: Supply,
) -> Bool {
  wanted: Int = if supply.reads_dead() { supply.nominal.voltage } else { supply.voltage }
  if (voltage - wanted).abs() * 20 > supply.nominal.voltage { return true }
  if not supply.reads_dead() and supply.wave is some(live) {
    (least, most) = if delay.is_learned { (20, 100) } else { (40, 40) }
    return (trims.throttle >= 100_000_000 and wave.frequency - live.frequency < least)
      or (trims.throttle <= -100_000_000 and wave.frequency - live.frequency > most)
  }

  trims.throttle.abs() >= 100_000_000
}
