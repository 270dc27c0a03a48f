type SteadyMillihertz = Int where 40_000 <= it <= 70_000

// control/accuracy.stet supposes this of a timer.
test "every crossing of a steady wave is counted, and the latest is caught to within 3 µs" (
  millihertz: SteadyMillihertz,
  start: Timestamp,
  seed: u16,
) {
  cycle: Micros = each(20_000, 16_666)
  turns_per_cycle = F64(millihertz) * F64(cycle) * 1.0e-9
  var timer = Timer(), rng = random.new(seed), counted = 0
  for done in 1..=100 {
    turns = turns_per_cycle * F64(done)
    before = timer.capture.crossings
    timer.follow(centered(turns), 1.0, start +% cycle * u32(done - 1), cycle, edit rng)
    counted += Int(timer.capture.crossings -% before)

    // Rounding may put a crossing at the very end of a cycle into the next one.
    expect -1.0e-9 <= turns - F64(counted) <= 1.0 + 1.0e-9
    if counted == 0 { continue }  // A slow wave has yet to cross, so nothing has been captured.
    crossed_at = F64(counted) * 1.0e9 / F64(millihertz)
    expect (F64(timer.capture.at -% start) - crossed_at).abs() <= 3.0 + 1.0e-6
  }
}
