// Logs of days on which a dead supply is claimed, or can't be.
import server/scenarios
import ../main { expect_day, expect_drill, run_orders, with_tool }

test "a machine that's within limits at its stop claims the dead supply" with scenarios {
  machines = "name,kw,volts,hertz,breaker_ms\nA,100,400,45.4,100\n"
  given = """
    time,machine,order,amount
    00:00,A,start,
    00:00,A,speed,4.54
    00:00:30,A,auto,
    """
  log = """
    00:00:00.020  order     A: start accepted
    00:00:00.020  order     A: speed +4.540 Hz accepted
    00:00:00.020  start     A: engine started
    00:00:00.020  shed      demand has outrun the machines on the supply, at 0.0 kW
    00:00:30.000  order     A: auto accepted
    00:00:31.000  close     A: claims the dead supply
    00:00:31.100  join      A: contacts met on a dead supply after 100.0 ms; learned delay 100.0 ms
    00:00:34.080  transfer  A: has its share; A 6.0 kW
    00:00:41.080  serve     the whole demand of 20.0 kW is connected
    00:05:10.000  transfer  A: unloading 0.0 kW to shut down
    00:05:13.000  open      A: unloaded to 0.0 kW, so its breaker is ordered open
    00:05:13.060  transfer  A: off the supply; no machine is left on it
    00:05:13.080  stop      A: engine stopped

    joinings   1, the worst 0.0° out of phase
    refusals   0
    shutdowns  1 normal, 0 tripped
    blackouts  0
    frequency  49.93 to 50.06 Hz
    energy     1.7 kWh demanded, 0.2 kWh unserved
    debrief    A: orders 3, refused 0, joinings by hand 0, the worst 0.0° out of phase
    """
  expect_drill(machines, "time,kw\n00:00,20\n00:05,20\n", given, log, "--seed 2")
}

test "a machine that's outside the limits at its stop is refused and retired" with scenarios {
  machines = "name,kw,volts,hertz,breaker_ms\nA,100,400,45.2,100\n"
  log = """
    00:00:00.020  start     A: engine started
    00:00:00.020  shed      demand has outrun the machines on the supply, at 0.0 kW
    00:00:11.020  refuse    A: the supply is dead, but frequency is off by -2.377 Hz, limit 0.2 Hz
    00:00:16.020  refuse    A: the supply is dead, but frequency is off by -0.280 Hz, limit 0.2 Hz
    00:00:21.020  refuse    A: the supply is dead, but frequency is off by -0.280 Hz, limit 0.2 Hz
    00:00:26.020  refuse    A: the supply is dead, but frequency is off by -0.280 Hz, limit 0.2 Hz
    00:00:31.020  refuse    A: the supply is dead, but frequency is off by -0.280 Hz, limit 0.2 Hz
    00:00:36.020  refuse    A: the supply is dead, but frequency is off by -0.280 Hz, limit 0.2 Hz
    00:00:41.020  refuse    A: the supply is dead, but frequency is off by -0.281 Hz, limit 0.2 Hz
    00:00:46.020  refuse    A: the supply is dead, but frequency is off by -0.281 Hz, limit 0.2 Hz
    00:00:51.020  refuse    A: the supply is dead, but frequency is off by -0.280 Hz, limit 0.2 Hz
    00:00:56.020  refuse    A: the supply is dead, but frequency is off by -0.280 Hz, limit 0.2 Hz
    00:01:01.020  refuse    A: the supply is dead, but frequency is off by -0.281 Hz, limit 0.2 Hz
    00:01:06.020  refuse    A: the supply is dead, but frequency is off by -0.280 Hz, limit 0.2 Hz
    00:01:11.020  refuse    A: the supply is dead, but frequency is off by -0.280 Hz, limit 0.2 Hz
    00:01:13.540  retire    A: it can't be matched to the supply, and is out of service

    joinings   0, the worst 0.0° out of phase
    refusals   13
    shutdowns  0 normal, 0 tripped
    blackouts  0
    frequency  the supply was never live
    energy     1.7 kWh demanded, 1.7 kWh unserved
    """
  expect_day(machines, "time,kw\n00:00,20\n00:05,20\n", log)
}

test "a claim just after a shutdown doesn't swing the supply" with scenarios {
  machines = "name,kw,volts,hertz,breaker_ms\nA,100,400,50,100\nB,100,400,50,20\n"
  profile = "time,kw\n00:00,20\n00:01,20\n00:02,0\n00:20,0\n"
  given = """
    time,machine,order
    00:00:30,B,start
    00:02:03.1,B,close
    """
  log = """
    00:00:00.020  start     A: engine started
    00:00:00.020  shed      demand has outrun the machines on the supply, at 0.0 kW
    00:00:11.020  close     A: claims the dead supply
    00:00:11.120  join      A: contacts met on a dead supply after 98.7 ms; learned delay 98.7 ms
    00:00:14.100  transfer  A: has its share; A 6.0 kW
    00:00:21.100  serve     the whole demand of 20.0 kW is connected
    00:00:30.000  order     B: start accepted
    00:00:30.000  start     B: engine started
    00:02:00.020  transfer  A: unloading 0.0 kW to shut down
    00:02:03.020  open      A: unloaded to 0.0 kW, so its breaker is ordered open
    00:02:03.080  transfer  A: off the supply; no machine is left on it
    00:02:03.100  order     B: close accepted
    00:02:03.100  stop      A: engine stopped
    00:02:03.100  close     B: claims the dead supply
    00:02:03.120  join      B: contacts met on a dead supply after 19.9 ms; learned delay 19.9 ms
    00:02:06.100  transfer  B: has its share; B 0.0 kW
    00:20:00.000  transfer  B: unloading 0.0 kW to shut down
    00:20:03.000  open      B: unloaded to 0.0 kW, so its breaker is ordered open
    00:20:03.060  transfer  B: off the supply; no machine is left on it
    00:20:03.080  stop      B: engine stopped

    joinings   2, the worst 0.0° out of phase
    refusals   0
    shutdowns  2 normal, 0 tripped
    blackouts  0
    frequency  49.95 to 50.01 Hz
    energy     0.5 kWh demanded, 0.1 kWh unserved
    debrief    B: orders 2, refused 0, joinings by hand 1, the worst 0.0° out of phase
    """
  expect_drill(machines, profile, given, log, "--seed 111")
}

test "a look doesn't misread a supply that has just been claimed" with scenarios {
  (breaker_ms, seed, earlier, time) = each(
    (20, 7, "00:00:30,B,start\n00:02:03.1,B,close", "00:02:03.200"),
    (100, 4, "00:00,B,start", "00:00:11.260"),
  )
  machines = "name,kw,volts,hertz,breaker_ms\nA,100,400,50,100\nB,100,400,50,{breaker_ms}\n"
  profile = "time,kw\n00:00,20\n00:01,20\n00:02,0\n00:20,0\n"
  given = "time,machine,order\n{earlier}\n{time},B,look\n"
  with_tool(() => {
    expect run_orders(machines, profile, given, "--seed {seed}").stdout
      .contains("{time}  order     B: look refused: the supply's wave hasn't been measured yet\n")
  })
}

test "a trip withdraws another machine's order, and that one claims the dead supply"
    with scenarios {
  machines = "name,kw,volts,hertz,breaker_ms,fails_at\nA,100,400,50,90,00:01\nB,100,400,50,500,\n"
  profile = "time,kw\n00:00,70\n00:05,70\n00:06,90\n"
  log = """
    00:00:00.020  start     A: engine started
    00:00:00.020  shed      demand has outrun the machines on the supply, at 0.0 kW
    00:00:11.020  close     A: claims the dead supply
    00:00:11.120  join      A: contacts met on a dead supply after 90.4 ms; learned delay 90.4 ms
    00:00:14.100  transfer  A: has its share; A 6.0 kW
    00:00:30.020  start     B: engine started
    00:00:46.100  serve     the whole demand of 70.0 kW is connected
    00:00:59.920  close     B: ordered 260.0 ms early (guessed) at +0.0 V, +0.040 Hz, +0.0° [crossings 2.3 ms old]
    00:01:00.020  trip      A: its engine has failed at 70.0 kW, so its breaker is ordered open
    00:01:00.020  refuse    B: an engine has failed, so the order to close is withdrawn
    00:01:00.020  shed      demand has outrun the machines on the supply, at 0.0 kW
    00:01:00.080  transfer  A: off the supply; no machine is left on it
    00:01:00.080  BLACKOUT  no machine is left on the supply
    00:01:00.100  retire    A: its engine has failed, and it's out of service
    00:01:01.040  refuse    B: the supply is dead, but its speed hasn't settled
    00:01:06.040  close     B: claims the dead supply
    00:01:06.540  join      B: contacts met on a dead supply after 494.8 ms; learned delay 494.8 ms
    00:01:09.520  transfer  B: has its share; B 6.0 kW
    00:01:41.520  serve     the whole demand of 70.0 kW is connected
    00:06:45.000  transfer  B: unloading 0.0 kW to shut down
    00:06:48.000  open      B: unloaded to 0.0 kW, so its breaker is ordered open
    00:06:48.060  transfer  B: off the supply; no machine is left on it
    00:06:48.080  stop      B: engine stopped

    joinings   2, the worst 0.0° out of phase
    refusals   2
    shutdowns  1 normal, 1 tripped
    blackouts  1
    frequency  49.93 to 50.09 Hz
    energy     7.2 kWh demanded, 1.0 kWh unserved
    """
  expect_day(machines, profile, log)
}

test "a claim by hand is refused until the nudges before it have shown" with scenarios {
  machines = "name,kw,volts,hertz,breaker_ms\nA,100,400,50,90\n"
  profile = "time,kw\n00:00,20\n00:03,20\n"
  given = """
    time,machine,order,amount
    00:00,A,start,
    00:00:20,A,speed,0.15
    00:00:20,A,close,
    00:00:30,A,volts,-20.1
    00:00:30,A,close,
    00:00:40,A,volts,20.1
    00:00:50,A,close,
    """
  log = """
    00:00:00.020  order     A: start accepted
    00:00:00.020  start     A: engine started
    00:00:00.020  shed      demand has outrun the machines on the supply, at 0.0 kW
    00:00:20.000  order     A: speed +0.150 Hz accepted
    00:00:20.000  order     A: close refused: the supply is dead, but its speed hasn't settled
    00:00:30.000  order     A: volts -20.1 V accepted
    00:00:30.000  order     A: close refused: voltage is about to be off by -20.1 V, limit 5%
    00:00:40.000  order     A: volts +20.1 V accepted
    00:00:50.000  order     A: close accepted
    00:00:50.000  close     A: claims the dead supply
    00:00:50.100  join      A: contacts met on a dead supply after 90.7 ms; learned delay 90.7 ms
    00:00:53.080  transfer  A: has its share; A 6.0 kW
    00:01:00.080  serve     the whole demand of 20.0 kW is connected
    00:03:10.000  transfer  A: unloading 0.0 kW to shut down
    00:03:13.000  open      A: unloaded to 0.0 kW, so its breaker is ordered open
    00:03:13.060  transfer  A: off the supply; no machine is left on it
    00:03:13.080  stop      A: engine stopped

    joinings   1, the worst 0.0° out of phase
    refusals   0
    shutdowns  1 normal, 0 tripped
    blackouts  0
    frequency  49.95 to 50.15 Hz
    energy     1.0 kWh demanded, 0.3 kWh unserved
    debrief    A: orders 7, refused 2, joinings by hand 1, the worst 0.0° out of phase
    """
  expect_drill(machines, profile, given, log)
}
