// Whole logs of days on which a technician's `test` times a breaker.
import server/scenarios
import ../main { expect_drill }

const one_machine = "name,kw,volts,hertz,breaker_ms\nA,100,400,50,90\n"

test "a test teaches the believed delay" with scenarios {
  machines = "name,kw,volts,hertz,breaker_ms\nA,100,428,51.5,420\n"
  given = """
    time,machine,order
    00:01,A,test
    00:02,A,start
    00:02:20,A,look
    """
  log = """
    00:01:00.000  order     A: test accepted
    00:01:00.440  timed     A: contacts met after 421.2 ms; learned delay 421.2 ms
    00:02:00.000  order     A: start accepted
    00:02:00.000  start     A: engine started
    00:02:20.000  order     A: look accepted: +28.0 V, +1.501 Hz from nominal; learned delay 421.2 ms
    00:05:00.000  stop      A: engine stopped

    joinings   0, the worst 0.0° out of phase
    refusals   0
    shutdowns  0 normal, 0 tripped
    blackouts  0
    frequency  the supply was never live
    energy     0.0 kWh demanded, 0.0 kWh unserved
    debrief    A: orders 3, refused 0, joinings by hand 0, the worst 0.0° out of phase
    """
  expect_drill(machines, "time,kw\n00:00,0\n00:05,0\n", given, log)
}

test "a breaker is tested again, but not while it's moving" with scenarios {
  machines = "name,kw,volts,hertz,breaker_ms\nA,100,400,50,90\nB,60,400,50,200\n"
  given = """
    time,machine,order
    00:01,B,test
    00:01:00.1,B,test
    00:01:00.1,B,start
    00:02,B,test
    """
  log = """
    00:01:00.000  order     B: test accepted
    00:01:00.100  order     B: test refused: its breaker is moving
    00:01:00.100  order     B: start refused: its breaker is moving
    00:01:00.200  timed     B: contacts met after 199.1 ms; learned delay 199.1 ms
    00:02:00.000  order     B: test accepted
    00:02:00.220  timed     B: contacts met after 201.6 ms; learned delay 199.7 ms

    joinings   0, the worst 0.0° out of phase
    refusals   0
    shutdowns  0 normal, 0 tripped
    blackouts  0
    frequency  the supply was never live
    energy     0.0 kWh demanded, 0.0 kWh unserved
    debrief    B: orders 4, refused 2, joinings by hand 0, the worst 0.0° out of phase
    """
  expect_drill(machines, "time,kw\n00:00,0\n00:05,0\n", given, log)
}

test "a machine that's out of service or running isn't tested" with scenarios {
  machines = "name,kw,volts,hertz,breaker_ms,fails_at\nA,100,400,50,90,\nB,60,400,50,200,00:01\n"
  given = """
    time,machine,order
    00:02,B,test
    00:03,A,start
    00:03:01,A,test
    """
  log = """
    00:01:00.020  retire    B: its engine has failed, and it's out of service
    00:02:00.000  order     B: test refused: it's out of service
    00:03:00.000  order     A: start accepted
    00:03:00.000  start     A: engine started
    00:03:01.000  order     A: test refused: its engine is running
    00:05:00.000  stop      A: engine stopped

    joinings   0, the worst 0.0° out of phase
    refusals   0
    shutdowns  0 normal, 0 tripped
    blackouts  0
    frequency  the supply was never live
    energy     0.0 kWh demanded, 0.0 kWh unserved
    debrief    A: orders 2, refused 1, joinings by hand 0, the worst 0.0° out of phase
    debrief    B: orders 1, refused 1, joinings by hand 0, the worst 0.0° out of phase
    """
  expect_drill(machines, "time,kw\n00:00,0\n00:05,0\n", given, log)
}

test "a test doesn't take a machine in hand" with scenarios {
  given = """
    time,machine,order
    00:01,A,test
    """
  log = """
    00:01:00.000  order     A: test accepted
    00:01:00.100  timed     A: contacts met after 90.3 ms; learned delay 90.3 ms
    00:05:00.020  start     A: engine started
    00:05:11.020  close     A: claims the dead supply
    00:05:11.120  join      A: contacts met on a dead supply after 90.4 ms; learned delay 90.3 ms
    00:05:14.100  transfer  A: has its share; A 0.0 kW
    00:10:00.020  serve     the whole demand of 0.0 kW is connected
    00:15:20.000  transfer  A: unloading 0.0 kW to shut down
    00:15:23.000  open      A: unloaded to 0.0 kW, so its breaker is ordered open
    00:15:23.060  transfer  A: off the supply; no machine is left on it
    00:15:23.080  stop      A: engine stopped

    joinings   1, the worst 0.0° out of phase
    refusals   0
    shutdowns  1 normal, 0 tripped
    blackouts  0
    frequency  49.98 to 50.05 Hz
    energy     3.0 kWh demanded, 0.0 kWh unserved
    debrief    A: orders 1, refused 0, joinings by hand 0, the worst 0.0° out of phase
    """
  expect_drill(one_machine, "time,kw\n00:00,0\n00:10,0\n00:11,40\n00:15,40\n", given, log)
}

test "a test doesn't hand a machine back" with scenarios {
  machines = "name,kw,volts,hertz,breaker_ms\nA,100,400,50,90\nB,60,400,50,200\n"
  given = """
    time,machine,order
    00:00:30,A,stop
    00:01,A,test
    """
  log = """
    00:00:30.000  order     A: stop accepted
    00:01:00.000  order     A: test accepted
    00:01:00.100  timed     A: contacts met after 89.6 ms; learned delay 89.6 ms
    00:05:00.020  start     B: engine started
    00:05:11.020  close     B: claims the dead supply
    00:05:11.240  join      B: contacts met on a dead supply after 202.3 ms; learned delay 202.3 ms
    00:05:14.220  transfer  B: has its share; B 0.0 kW
    00:10:00.020  serve     the whole demand of 0.0 kW is connected
    00:15:33.340  transfer  B: unloading 0.0 kW to shut down
    00:15:36.340  open      B: unloaded to 0.0 kW, so its breaker is ordered open
    00:15:36.400  transfer  B: off the supply; no machine is left on it
    00:15:36.420  stop      B: engine stopped

    joinings   1, the worst 0.0° out of phase
    refusals   0
    shutdowns  1 normal, 0 tripped
    blackouts  0
    frequency  49.97 to 50.05 Hz
    energy     3.0 kWh demanded, 0.0 kWh unserved
    debrief    A: orders 2, refused 0, joinings by hand 0, the worst 0.0° out of phase
    """
  expect_drill(machines, "time,kw\n00:00,0\n00:10,0\n00:11,40\n00:15,40\n", given, log)
}

test "a test that's under way at the last row is finished" with scenarios {
  machines = "name,kw,volts,hertz,breaker_ms\nA,100,480,60,500\n"
  given = """
    time,machine,order
    00:04:59.9,A,test
    """
  log = """
    00:04:59.904  order     A: test accepted
    00:05:00.421  timed     A: contacts met after 501.5 ms; learned delay 501.5 ms

    joinings   0, the worst 0.0° out of phase
    refusals   0
    shutdowns  0 normal, 0 tripped
    blackouts  0
    frequency  the supply was never live
    energy     0.0 kWh demanded, 0.0 kWh unserved
    debrief    A: orders 1, refused 0, joinings by hand 0, the worst 0.0° out of phase
    """
  expect_drill(machines, "time,kw\n00:00,0\n00:05,0\n", given, log, "--hertz 60 --volts 480")
}

test "a test puts off the black start, and is refused once the supply is claimed" with scenarios {
  machines = "name,kw,volts,hertz,breaker_ms\nA,100,400,50,90\nB,60,400,50,200\n"
  profile = "time,kw\n00:00,40\n00:02,40\n"
  given = """
    time,machine,order,amount
    00:00:10.9,B,test,
    00:00:16.04,B,test,
    00:00:16.14,A,look,
    00:01,B,test,
    """
  log = """
    00:00:00.020  start     A: engine started
    00:00:00.020  shed      demand has outrun the machines on the supply, at 0.0 kW
    00:00:10.900  order     B: test accepted
    00:00:11.020  refuse    A: the supply is dead, but another machine's breaker is being tested
    00:00:11.100  timed     B: contacts met after 199.7 ms; learned delay 199.7 ms
    00:00:16.020  close     A: claims the dead supply
    00:00:16.040  order     B: test refused: another machine is joining or leaving
    00:00:16.120  join      A: contacts met on a dead supply after 91.3 ms; learned delay 91.3 ms
    00:00:16.140  order     A: look refused: the supply's wave hasn't been measured yet
    00:00:19.100  transfer  A: has its share; A 6.0 kW
    00:00:36.100  serve     the whole demand of 40.0 kW is connected
    00:01:00.000  order     B: test refused: the supply is live
    00:02:20.000  transfer  A: unloading 0.0 kW to shut down
    00:02:23.000  open      A: unloaded to 0.0 kW, so its breaker is ordered open
    00:02:23.060  transfer  A: off the supply; no machine is left on it
    00:02:23.080  stop      A: engine stopped

    joinings   1, the worst 0.0° out of phase
    refusals   1
    shutdowns  1 normal, 0 tripped
    blackouts  0
    frequency  49.95 to 50.05 Hz
    energy     1.3 kWh demanded, 0.3 kWh unserved
    debrief    A: orders 1, refused 1, joinings by hand 0, the worst 0.0° out of phase
    debrief    B: orders 3, refused 2, joinings by hand 0, the worst 0.0° out of phase
    """
  expect_drill(machines, profile, given, log)
}
