// Whole logs of days on which technicians start, nudge, close and stop machines.
import server/scenarios
import ../main { expect_drill }

const one_machine = "name,kw,volts,hertz,breaker_ms\nA,100,400,50,90\n"

test "a machine in hand runs until it's handed back or its engine fails" with scenarios {
  machines = "name,kw,volts,hertz,breaker_ms,fails_at\nA,100,400,50,90,00:02\nB,60,400,50,200,\n"
  given = """
    time,machine,order
    00:00:30,B,start
    00:01,A,start
    00:01:30,B,auto
    00:03,A,start
    """
  log = """
    00:00:30.000  order     B: start accepted
    00:00:30.000  start     B: engine started
    00:01:00.000  order     A: start accepted
    00:01:00.000  start     A: engine started
    00:01:30.000  order     B: auto accepted
    00:01:30.000  stop      B: engine stopped
    00:02:00.020  retire    A: its engine has failed, and it's out of service
    00:03:00.000  order     A: start refused: it's out of service

    joinings   0, the worst 0.0° out of phase
    refusals   0
    shutdowns  0 normal, 0 tripped
    blackouts  0
    frequency  the supply was never live
    energy     0.0 kWh demanded, 0.0 kWh unserved
    debrief    A: orders 2, refused 1, joinings by hand 0, the worst 0.0° out of phase
    debrief    B: orders 2, refused 0, joinings by hand 0, the worst 0.0° out of phase
    """
  expect_drill(machines, "time,kw\n00:00,0\n00:05,0\n", given, log)
}

test "the last machine can't be stopped, and one that isn't in hand can't be nudged"
    with scenarios {
  given = """
    time,machine,order,amount
    00:00:05,A,speed,-1
    00:02,A,stop,
    """
  log = """
    00:00:00.020  start     A: engine started
    00:00:00.020  shed      demand has outrun the machines on the supply, at 0.0 kW
    00:00:05.000  order     A: speed -1.000 Hz refused: it isn't in hand
    00:00:11.020  close     A: claims the dead supply
    00:00:11.120  join      A: contacts met on a dead supply after 90.6 ms; learned delay 90.6 ms
    00:00:14.100  transfer  A: has its share; A 6.0 kW
    00:00:31.100  serve     the whole demand of 40.0 kW is connected
    00:02:00.000  order     A: stop refused: the machines that stay are rated for 0.0 kW, and 40.0 kW is needed
    00:05:20.000  transfer  A: unloading 0.0 kW to shut down
    00:05:23.000  open      A: unloaded to 0.0 kW, so its breaker is ordered open
    00:05:23.060  transfer  A: off the supply; no machine is left on it
    00:05:23.080  stop      A: engine stopped

    joinings   1, the worst 0.0° out of phase
    refusals   0
    shutdowns  1 normal, 0 tripped
    blackouts  0
    frequency  49.95 to 50.05 Hz
    energy     3.3 kWh demanded, 0.2 kWh unserved
    debrief    A: orders 2, refused 2, joinings by hand 0, the worst 0.0° out of phase
    """
  expect_drill(one_machine, "time,kw\n00:00,40\n00:05,40\n", given, log)
}

test "the next machine stands in for one that's stopped for service" with scenarios {
  machines = "name,kw,volts,hertz,breaker_ms\nA,100,400,50,90\nB,60,400,50,200\n"
  given = """
    time,machine,order,notes
    00:00,A,stop,oil change
    00:01,A,look,
    00:02,A,close,
    """
  log = """
    00:00:00.020  order     A: stop accepted
    00:00:00.020  start     B: engine started
    00:00:00.020  shed      demand has outrun the machines on the supply, at 0.0 kW
    00:00:11.020  close     B: claims the dead supply
    00:00:11.240  join      B: contacts met on a dead supply after 200.8 ms; learned delay 200.8 ms
    00:00:14.220  transfer  B: has its share; B 3.6 kW
    00:00:44.560  serve     the whole demand of 40.0 kW is connected
    00:01:00.000  order     A: look refused: it shows no wave
    00:02:00.000  order     A: close refused: its engine isn't running
    00:05:33.340  transfer  B: unloading 0.0 kW to shut down
    00:05:36.340  open      B: unloaded to 0.0 kW, so its breaker is ordered open
    00:05:36.400  transfer  B: off the supply; no machine is left on it
    00:05:36.420  stop      B: engine stopped

    joinings   1, the worst 0.0° out of phase
    refusals   0
    shutdowns  1 normal, 0 tripped
    blackouts  0
    frequency  49.95 to 50.05 Hz
    energy     3.3 kWh demanded, 0.3 kWh unserved
    debrief    A: orders 3, refused 2, joinings by hand 0, the worst 0.0° out of phase
    """
  expect_drill(machines, "time,kw\n00:00,40\n00:05,40\n", given, log)
}

test "a machine is nudged as far as its stops, and isn't closed while it warms up" with scenarios {
  given = """
    time,machine,order,amount
    00:01,A,start,
    00:01:01,A,speed,5
    00:01:02,A,speed,0.001
    00:01:03,A,volts,-40.1
    00:01:04,A,volts,-40
    00:01:05.001,A,close,
    """
  log = """
    00:01:00.000  order     A: start accepted
    00:01:00.000  start     A: engine started
    00:01:01.000  order     A: speed +5.000 Hz accepted
    00:01:02.000  order     A: speed +0.001 Hz refused: that would pass the 10% stop
    00:01:03.000  order     A: volts -40.1 V refused: that would pass the 10% stop
    00:01:04.000  order     A: volts -40.0 V accepted
    00:01:05.020  order     A: close refused: its engine is warming up
    00:05:00.000  stop      A: engine stopped

    joinings   0, the worst 0.0° out of phase
    refusals   0
    shutdowns  0 normal, 0 tripped
    blackouts  0
    frequency  the supply was never live
    energy     0.0 kWh demanded, 0.0 kWh unserved
    debrief    A: orders 6, refused 3, joinings by hand 0, the worst 0.0° out of phase
    """
  expect_drill(one_machine, "time,kw\n00:00,0\n00:05,0\n", given, log)
}

test "a stopped engine shows no wave" with scenarios {
  machines = "name,kw,volts,hertz,breaker_ms\nA,100,400,50,100\n"
  given = """
    time,machine,order
    00:01,A,start
    00:02,A,stop
    00:02:00.04,A,look
    """
  log = """
    00:01:00.000  order     A: start accepted
    00:01:00.000  start     A: engine started
    00:02:00.000  order     A: stop accepted
    00:02:00.000  stop      A: engine stopped
    00:02:00.040  order     A: look refused: it shows no wave

    joinings   0, the worst 0.0° out of phase
    refusals   0
    shutdowns  0 normal, 0 tripped
    blackouts  0
    frequency  the supply was never live
    energy     0.0 kWh demanded, 0.0 kWh unserved
    debrief    A: orders 3, refused 1, joinings by hand 0, the worst 0.0° out of phase
    """
  expect_drill(machines, "time,kw\n00:00,0\n00:05,0\n", given, log)
}

test "two machines are joined by hand" with scenarios {
  machines = "name,kw,volts,hertz,breaker_ms\nA,100,400,50,90\nB,60,400,50,200\n"
  given = """
    time,machine,order,amount
    00:00,A,start,
    00:00,B,start,
    00:00:01,B,speed,+0.04
    00:00:01,B,volts,4
    00:00:15,A,close,
    00:00:15,B,close,
    00:01:14.62,B,close,
    """
  log = """
    00:00:00.020  order     A: start accepted
    00:00:00.020  order     B: start accepted
    00:00:00.020  start     A: engine started
    00:00:00.020  start     B: engine started
    00:00:00.020  shed      demand has outrun the machines on the supply, at 0.0 kW
    00:00:01.000  order     B: speed +0.040 Hz accepted
    00:00:01.000  order     B: volts +4.0 V accepted
    00:00:15.000  order     A: close accepted
    00:00:15.000  order     B: close refused: the supply is dead, but another machine has claimed it
    00:00:15.000  close     A: claims the dead supply
    00:00:15.100  join      A: contacts met on a dead supply after 89.9 ms; learned delay 89.9 ms
    00:00:18.080  transfer  A: has its share; A 6.0 kW
    00:01:00.080  serve     the whole demand of 90.0 kW is connected
    00:01:14.620  order     B: close accepted
    00:01:14.620  close     B: ordered 260.0 ms early (guessed) at +4.0 V, +0.039 Hz, -0.1° [crossings 12.1 ms old]
    00:01:14.840  join      B: contacts met at -0.8° after 203.3 ms; learned delay 203.3 ms
    00:01:40.940  transfer  B: has its share; A 57.4 kW, B 32.6 kW
    00:05:06.260  transfer  B: unloading 26.3 kW to shut down
    00:05:14.580  open      B: unloaded to 3.0 kW, so its breaker is ordered open
    00:05:14.640  transfer  B: off the supply; A 42.9 kW
    00:05:14.660  stop      B: engine stopped
    00:05:36.260  transfer  A: unloading 0.0 kW to shut down
    00:05:39.260  open      A: unloaded to 0.0 kW, so its breaker is ordered open
    00:05:39.320  transfer  A: off the supply; no machine is left on it
    00:05:39.340  stop      A: engine stopped

    joinings   2, the worst 0.8° out of phase
    refusals   0
    shutdowns  2 normal, 0 tripped
    blackouts  0
    frequency  49.95 to 50.05 Hz
    energy     7.5 kWh demanded, 0.9 kWh unserved
    debrief    A: orders 2, refused 0, joinings by hand 1, the worst 0.0° out of phase
    debrief    B: orders 5, refused 1, joinings by hand 1, the worst 0.8° out of phase
    """
  expect_drill(machines, "time,kw\n00:00,90\n00:05,90\n", given, log)
}

test "a machine that runs a little slow is joined by hand" with scenarios {
  machines = "name,kw,volts,hertz,breaker_ms\nA,100,400,50,100\nB,100,400,50,420\n"
  given = """
    time,machine,order,amount
    00:00,B,test,
    00:01,B,start,
    00:01,B,speed,-0.1
    00:02:05.88,B,close,
    """
  log = """
    00:00:00.020  order     B: test accepted
    00:00:00.020  start     A: engine started
    00:00:00.020  shed      demand has outrun the machines on the supply, at 0.0 kW
    00:00:00.460  timed     B: contacts met after 422.0 ms; learned delay 422.0 ms
    00:00:11.020  close     A: claims the dead supply
    00:00:11.140  join      A: contacts met on a dead supply after 101.4 ms; learned delay 101.4 ms
    00:00:14.120  transfer  A: has its share; A 6.0 kW
    00:00:29.120  serve     the whole demand of 36.0 kW is connected
    00:01:00.000  order     B: start accepted
    00:01:00.000  order     B: speed -0.100 Hz accepted
    00:01:00.000  start     B: engine started
    00:02:05.880  order     B: close accepted
    00:02:05.880  close     B: ordered 422.0 ms early (learned) at +0.0 V, -0.100 Hz, -0.1° [crossings 19.8 ms old]
    00:02:06.300  join      B: contacts met at +0.1° after 414.7 ms; learned delay 420.2 ms
    00:02:24.700  transfer  B: has its share; A 20.0 kW, B 16.0 kW
    00:05:00.000  transfer  B: unloading 18.0 kW to shut down
    00:05:03.880  open      B: unloaded to 5.0 kW, so its breaker is ordered open
    00:05:03.940  transfer  B: off the supply; A 20.1 kW
    00:05:03.960  stop      B: engine stopped
    00:05:14.120  transfer  A: unloading 0.0 kW to shut down
    00:05:17.120  open      A: unloaded to 0.0 kW, so its breaker is ordered open
    00:05:17.180  transfer  A: off the supply; no machine is left on it
    00:05:17.200  stop      A: engine stopped

    joinings   2, the worst 0.1° out of phase
    refusals   0
    shutdowns  2 normal, 0 tripped
    blackouts  0
    frequency  49.91 to 50.05 Hz
    energy     3.0 kWh demanded, 0.2 kWh unserved
    debrief    B: orders 4, refused 0, joinings by hand 1, the worst 0.1° out of phase
    """
  expect_drill(machines, "time,kw\n00:00,36\n00:05,36\n", given, log, "--seed 29")
}

test "a close is refused for voltage and then for phase, and joins at the advised time"
    with scenarios {
  machines = "name,kw,volts,hertz,breaker_ms\nA,40,400,50,90\nB,100,428,51.5,420\n"
  profile = "time,kw\n00:00,24\n00:06,24\n"
  given = """
    time,machine,order,amount
    00:01,B,start,
    00:01:15,B,look,
    00:01:15,B,close,
    00:01:20,B,speed,-1.46
    00:01:30,B,close,
    00:01:30,B,volts,-28
    00:01:55,B,close,
    00:01:58.600,B,close,
    00:03,A,stop,
    """
  log = """
    00:00:00.020  start     A: engine started
    00:00:00.020  shed      demand has outrun the machines on the supply, at 0.0 kW
    00:00:11.020  close     A: claims the dead supply
    00:00:11.120  join      A: contacts met on a dead supply after 90.4 ms; learned delay 90.4 ms
    00:00:14.100  transfer  A: has its share; A 2.4 kW
    00:00:41.100  serve     the whole demand of 24.0 kW is connected
    00:01:00.000  order     B: start accepted
    00:01:00.000  start     B: engine started
    00:01:15.000  order     B: look accepted: +28.0 V, +1.500 Hz, +160.8° from the supply; guessed delay 260.0 ms
    00:01:15.000  order     B: close refused: voltage is off by +28.0 V, limit 5% [crossings 15.9 ms old]
    00:01:20.000  order     B: speed -1.460 Hz accepted
    00:01:30.000  order     B: close refused: voltage is off by +28.0 V, limit 5% [crossings 7.4 ms old]
    00:01:30.000  order     B: volts -28.0 V accepted
    00:01:55.000  order     B: close refused: phase could be off by 55.4°, limit 5° [crossings 7.4 ms old]; the nearest best time to order is 00:01:58.600
    00:01:58.600  order     B: close accepted
    00:01:58.600  close     B: ordered 260.0 ms early (guessed) at +0.0 V, +0.040 Hz, +0.0° [crossings 7.4 ms old]
    00:01:59.020  join      B: contacts met at +2.4° after 416.5 ms; learned delay 416.5 ms
    00:02:22.720  transfer  B: has its share; A 7.7 kW, B 16.3 kW
    00:03:00.000  order     A: stop accepted
    00:03:00.000  transfer  A: unloading 6.9 kW to shut down
    00:03:09.760  open      A: unloaded to 2.0 kW, so its breaker is ordered open
    00:03:09.820  transfer  A: off the supply; B 23.9 kW
    00:03:09.840  stop      A: engine stopped
    00:06:12.000  transfer  B: unloading 0.0 kW to shut down
    00:06:15.000  open      B: unloaded to 0.0 kW, so its breaker is ordered open
    00:06:15.060  transfer  B: off the supply; no machine is left on it
    00:06:15.080  stop      B: engine stopped

    joinings   2, the worst 2.4° out of phase
    refusals   0
    shutdowns  2 normal, 0 tripped
    blackouts  0
    frequency  49.94 to 50.05 Hz
    energy     2.4 kWh demanded, 0.2 kWh unserved
    debrief    A: orders 1, refused 0, joinings by hand 0, the worst 0.0° out of phase
    debrief    B: orders 8, refused 3, joinings by hand 1, the worst 2.4° out of phase
    """
  expect_drill(machines, profile, given, log)
}

test "a stop that waits its turn is called off when the demand needs the machine" with scenarios {
  machines = "name,kw,volts,hertz,breaker_ms\nA,100,400,50,90\nB,60,400,50,200\nC,60,400,50,200\n"
  profile = "time,kw\n00:00,200\n00:02,200\n00:03,60\n00:09,60\n00:10,120\n"
  given = """
    time,machine,order,amount
    00:02,B,start,
    00:02,C,start,
    00:03:59,B,stop,
    00:03:59.5,A,stop,
    00:07,A,stop,
    """
  log = """
    00:00:00.020  start     A: engine started
    00:00:00.020  start     B: engine started
    00:00:00.020  start     C: engine started
    00:00:00.020  shed      demand has outrun the machines on the supply, at 0.0 kW
    00:00:11.020  close     A: claims the dead supply
    00:00:11.020  refuse    B: the supply is dead, but another machine has claimed it
    00:00:11.020  refuse    C: the supply is dead, but another machine has claimed it
    00:00:11.120  join      A: contacts met on a dead supply after 90.8 ms; learned delay 90.8 ms
    00:00:14.100  transfer  A: has its share; A 6.0 kW
    00:00:38.800  close     C: ordered 260.0 ms early (guessed) at +0.0 V, +0.040 Hz, -0.1° [crossings 10.9 ms old]
    00:00:39.000  join      C: contacts met at -1.0° after 197.8 ms; learned delay 197.8 ms
    00:00:40.320  refuse    B: another machine is joining or leaving [crossings 9.5 ms old]
    00:01:01.300  transfer  C: has its share; A 80.5 kW, C 46.4 kW
    00:01:05.180  close     B: ordered 260.0 ms early (guessed) at +0.0 V, +0.040 Hz, -0.1° [crossings 4.2 ms old]
    00:01:05.380  join      B: contacts met at -1.0° after 198.3 ms; learned delay 198.3 ms
    00:01:18.960  serve     the whole demand of 200.0 kW is connected
    00:01:32.480  transfer  B: has its share; A 91.7 kW, B 53.3 kW, C 55.0 kW
    00:02:00.000  order     B: start accepted
    00:02:00.000  order     C: start accepted
    00:03:59.000  order     B: stop accepted
    00:03:59.000  transfer  B: unloading 16.4 kW to shut down
    00:03:59.500  order     A: stop accepted
    00:04:02.000  transfer  A: needed again, so it stays on
    00:04:12.460  open      B: unloaded to 3.0 kW, so its breaker is ordered open
    00:04:12.520  transfer  B: off the supply; A 37.3 kW, C 22.4 kW
    00:04:12.540  stop      B: engine stopped
    00:07:00.000  order     A: stop refused: the machines that stay are rated for 60.0 kW, and 120.0 kW is needed
    00:10:15.620  transfer  C: unloading 26.3 kW to shut down
    00:10:23.940  open      C: unloaded to 3.0 kW, so its breaker is ordered open
    00:10:24.000  transfer  C: off the supply; A 42.9 kW
    00:10:24.020  stop      C: engine stopped
    00:10:45.640  transfer  A: unloading 0.0 kW to shut down
    00:10:48.640  open      A: unloaded to 0.0 kW, so its breaker is ordered open
    00:10:48.700  transfer  A: off the supply; no machine is left on it
    00:10:48.720  stop      A: engine stopped

    joinings   3, the worst 1.0° out of phase
    refusals   3
    shutdowns  3 normal, 0 tripped
    blackouts  0
    frequency  49.95 to 50.05 Hz
    energy     16.3 kWh demanded, 2.8 kWh unserved
    debrief    A: orders 2, refused 1, joinings by hand 0, the worst 0.0° out of phase
    debrief    B: orders 2, refused 0, joinings by hand 0, the worst 0.0° out of phase
    debrief    C: orders 1, refused 0, joinings by hand 0, the worst 0.0° out of phase
    """
  expect_drill(machines, profile, given, log)
}
