// Whole logs of days on which the demand comes and goes, or isn't met.
import server/scenarios
import ../main { expect_day, expect_drill }

test "demand that comes back unserved is logged as shed again" with scenarios {
  machines = "name,kw,volts,hertz,breaker_ms,fails_at\nA,100,400,50,100,00:10\n"
  profile = "time,kw\n00:00,20\n00:02,0\n00:20,0\n00:21,50\n01:00,50\n"
  given = """
    time,machine,order
    00:00,A,stop
    00:05,A,start
    00:05:20,A,close
    """
  log = """
    00:00:00.020  order     A: stop accepted
    00:00:00.020  shed      demand has outrun the machines on the supply, at 0.0 kW
    00:05:00.000  order     A: start accepted
    00:05:00.000  start     A: engine started
    00:05:20.000  order     A: close accepted
    00:05:20.000  close     A: claims the dead supply
    00:05:20.100  join      A: contacts met on a dead supply after 99.0 ms; learned delay 99.0 ms
    00:05:23.080  transfer  A: has its share; A 0.0 kW
    00:10:00.020  trip      A: its engine has failed at 0.0 kW, so its breaker is ordered open
    00:10:00.080  transfer  A: off the supply; no machine is left on it
    00:10:00.100  retire    A: its engine has failed, and it's out of service
    00:20:00.020  shed      demand has outrun the machines on the supply, at 0.0 kW

    joinings   1, the worst 0.0° out of phase
    refusals   0
    shutdowns  0 normal, 1 tripped
    blackouts  0
    frequency  49.99 to 50.00 Hz
    energy     33.2 kWh demanded, 33.2 kWh unserved
    debrief    A: orders 3, refused 0, joinings by hand 1, the worst 0.0° out of phase
    """
  expect_drill(machines, profile, given, log)
}

test "demand that comes back after a blackout is logged as shed again" with scenarios {
  machines = "name,kw,volts,hertz,breaker_ms,fails_at\nA,100,400,50,100,00:03\n"
  profile = "time,kw\n00:00,20\n00:05,20\n00:06,0\n00:20,0\n00:21,50\n00:30,50\n"
  log = """
    00:00:00.020  start     A: engine started
    00:00:00.020  shed      demand has outrun the machines on the supply, at 0.0 kW
    00:00:11.020  close     A: claims the dead supply
    00:00:11.140  join      A: contacts met on a dead supply after 100.6 ms; learned delay 100.6 ms
    00:00:14.120  transfer  A: has its share; A 6.0 kW
    00:00:21.120  serve     the whole demand of 20.0 kW is connected
    00:03:00.020  trip      A: its engine has failed at 20.0 kW, so its breaker is ordered open
    00:03:00.020  shed      demand has outrun the machines on the supply, at 0.0 kW
    00:03:00.080  transfer  A: off the supply; no machine is left on it
    00:03:00.080  BLACKOUT  no machine is left on the supply
    00:03:00.100  retire    A: its engine has failed, and it's out of service
    00:20:00.020  shed      demand has outrun the machines on the supply, at 0.0 kW

    joinings   1, the worst 0.0° out of phase
    refusals   0
    shutdowns  0 normal, 1 tripped
    blackouts  1
    frequency  49.95 to 50.02 Hz
    energy     9.7 kWh demanded, 8.8 kWh unserved
    """
  expect_day(machines, profile, log)
}

test "a machine that's called again uses its learned delay, and the log runs past 24:00"
    with scenarios {
  machines = """
    name,kw,volts,hertz,breaker_ms,droop_percent
    A,40,400,50,90,4
    B,100,428,51.5,420,3
    """
  profile = "time,kw\n23:40,60\n23:43,60\n23:44,20\n23:54,20\n23:55,60\n24:00,60\n"
  log = """
    23:40:00.020  start     A: engine started
    23:40:00.020  start     B: engine started
    23:40:00.020  shed      demand has outrun the machines on the supply, at 0.0 kW
    23:40:11.020  close     A: claims the dead supply
    23:40:11.020  refuse    B: the supply is dead, but another machine has claimed it
    23:40:11.120  join      A: contacts met on a dead supply after 88.6 ms; learned delay 88.6 ms
    23:40:14.100  transfer  A: has its share; A 2.4 kW
    23:40:34.080  close     B: ordered 260.0 ms early (guessed) at +0.0 V, +0.040 Hz, -0.1° [crossings 15.7 ms old]
    23:40:34.500  join      B: contacts met at +2.1° after 413.2 ms; learned delay 413.2 ms
    23:40:48.600  transfer  B: has its share; A 17.4 kW, B 40.7 kW
    23:40:49.240  serve     the whole demand of 60.0 kW is connected
    23:43:48.020  transfer  B: unloading 19.7 kW to shut down
    23:43:58.260  open      B: unloaded to 2.0 kW, so its breaker is ordered open
    23:43:58.320  transfer  B: off the supply; A 20.8 kW
    23:43:58.340  stop      B: engine stopped
    23:49:18.020  start     B: engine started
    23:49:35.100  close     B: ordered 413.2 ms early (learned) at +0.0 V, +0.103 Hz, -0.3° [crossings 13.2 ms old]
    23:49:35.540  join      B: contacts met at -0.3° after 421.3 ms; learned delay 415.2 ms
    23:49:55.640  transfer  B: has its share; A 6.5 kW, B 13.5 kW
    24:00:11.440  transfer  B: unloading 19.0 kW to shut down
    24:00:16.520  open      B: unloaded to 1.6 kW, so its breaker is ordered open
    24:00:16.580  transfer  B: off the supply; A 13.4 kW
    24:00:16.600  stop      B: engine stopped
    24:00:33.700  transfer  A: unloading 0.0 kW to shut down
    24:00:36.700  open      A: unloaded to 0.0 kW, so its breaker is ordered open
    24:00:36.760  transfer  A: off the supply; no machine is left on it
    24:00:36.780  stop      A: engine stopped

    joinings   3, the worst 2.1° out of phase
    refusals   1
    shutdowns  3 normal, 0 tripped
    blackouts  0
    frequency  49.89 to 50.08 Hz
    energy     12.7 kWh demanded, 0.6 kWh unserved
    """
  expect_day(machines, profile, log)
}

test "a trip sheds load, and so does demand that touches zero and then rises too fast"
    with scenarios {
  machines = "name,kw,volts,hertz,breaker_ms,fails_at\nA,100,480,60,90,\nB,60,470,61,200,00:03\n"
  profile = "time,kw\n00:00,130\n00:04,130\n00:05,0\n00:06,130\n00:07,130\n"
  log = """
    00:00:00.016  start     A: engine started
    00:00:00.016  start     B: engine started
    00:00:00.016  shed      demand has outrun the machines on the supply, at 0.0 kW
    00:00:11.049  close     A: claims the dead supply
    00:00:11.049  refuse    B: the supply is dead, but another machine has claimed it
    00:00:11.149  join      A: contacts met on a dead supply after 89.4 ms; learned delay 89.4 ms
    00:00:14.149  transfer  A: has its share; A 6.0 kW
    00:00:37.148  close     B: ordered 260.0 ms early (guessed) at +0.0 V, +0.040 Hz, -0.1° [crossings 13.0 ms old]
    00:00:37.348  join      B: contacts met at -1.0° after 197.1 ms; learned delay 197.1 ms
    00:00:54.914  transfer  B: has its share; A 69.0 kW, B 39.5 kW
    00:01:01.597  serve     the whole demand of 130.0 kW is connected
    00:03:00.026  trip      B: its engine has failed at 47.8 kW, so its breaker is ordered open
    00:03:00.026  shed      demand has outrun the machines on the supply, at 100.0 kW
    00:03:00.092  transfer  B: off the supply; A 95.2 kW
    00:03:00.109  retire    B: its engine has failed, and it's out of service
    00:04:13.856  serve     the whole demand of 100.0 kW is connected
    00:05:02.054  shed      demand has outrun the machines on the supply, at 4.4 kW
    00:07:50.031  transfer  A: unloading 0.0 kW to shut down
    00:07:53.047  open      A: unloaded to 0.0 kW, so its breaker is ordered open
    00:07:53.114  transfer  A: off the supply; no machine is left on it
    00:07:53.131  stop      A: engine stopped

    joinings   2, the worst 1.0° out of phase
    refusals   1
    shutdowns  1 normal, 1 tripped
    blackouts  0
    frequency  59.42 to 60.10 Hz
    energy     13.0 kWh demanded, 2.6 kWh unserved
    """
  expect_day(machines, profile, log, "--hertz 60 --volts 480")
}
