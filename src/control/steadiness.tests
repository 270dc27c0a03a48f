import ../mains { each_mains }

type Step = Int where -22 <= it <= 22

// Each of `runs` moves the slip, or loses the wave, and then lasts for some cycles.
test "a slip has held just when a whole second of readings is within 0.02 Hz of the latest" (
  runs: [(Step?, u8); 6],
) {
  nominal = each_mains().nominal()
  var steadiness = Steadiness(), readings = List<(Int, Int)>(), slip = 0, now = 0
  for (step, cycles) in runs {
    if step is some(change) {
      slip += change
    } else {
      steadiness.forget()
      readings.clear()
    }

    for _ in 0..cycles {
      now += nominal.cycle()
      steadiness.record(slip)
      readings.push((now, slip))
      from = readings.find_last_where(reading => reading.0 <= now - 1_000_000)
      expect steadiness.has_held(nominal)
        == (from is some(at) and readings[at..].all(reading => (reading.1 - slip).abs() <= 20))
    }
  }
}
