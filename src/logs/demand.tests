// Whole logs of days on which the demand comes and goes, or isn't met.
import server/scenarios
import ../main { expect_day, expect_drill }

test "demand that comes back unserved is logged as shed again" with scenarios {
  machines = "name,kw,volts,hertz,breaker_ms,fails_at\nA,100,400,50,100,00:10\n"
  profile = "time,kw\n00:00,20\n00:02,0\n00:20,0\n00:21,50\n01:00,50\n"
  given = """
    time,machine,order
    00:00,A,stop
    00:05,A,start
    00:05:20,A,close
    """
  log = """
    00:00:00.020  order     A: stop accepted
    00:00:00.020  shed      demand has outrun the machines on the supply, at 0.0 kW
    00:05:00.000  order     A: start accepted
    00:05:00.000  start     A: engine started
    00:05:20.000  order     A: close accepted
    00:05:20.000  close     A: claims the dead supply
    00:05:20.100  join      A: contacts met on a dead supply after 99.0 ms; learned delay 99.0 ms
    00:05:23.080  transfer  A: has its share; A 0.0 kW
    00:10:00.020  trip      A: its engine has failed at 0.0 kW, so its breaker is ordered open
    00:10:00.080  transfer  A: off the supply; no machine is left on it
    00:10:00.100  retire    A: its engine has failed, and it's out of service
    00:20:00.020  shed      demand has outrun the machines on the supply, at 0.0 kW

    joinings   1, the worst 0.0° out of phase
    refusals   0
    shutdowns  0 normal, 1 tripped
    blackouts  0
    frequency  49.99 to 50.00 Hz
    energy     33.2 kWh demanded, 33.2 kWh unserved
    debrief    A: orders 3, refused 0, joinings by hand 1, the worst 0.0° out of phase
    """
  expect_drill(machines, profile, given, log)
}

test "demand that comes back after a blackout is logged as shed again" with scenarios {
  machines = "name,kw,volts,hertz,breaker_ms,fails_at\nA,100,400,50,100,00:03\n"
  profile = "time,kw\n00:00,20\n00:05,20\n00:06,0\n00:20,0\n00:21,50\n00:30,50\n"
  log = """
    00:00:00.020  start     A: engine started
    00:00:00.020  shed      demand has outrun the machines on the supply, at 0.0 kW
    00:00:11.020  close     A: claims the dead supply
    00:00:11.140  join      A: contacts met on a dead supply after 100.6 ms; learned delay 100.6 ms
    00:00:14.120  transfer  A: has its share; A 6.0 kW
    00:00:21.120  serve     the whole demand of 20.0 kW is connected
    00:03:00.020  trip      A: its engine has failed at 20.0 kW, so its breaker is ordered open
    00:03:00.020  shed      demand has outrun the machines on the supply, at 0.0 kW
    00:03:00.080  transfer  A: off the supply; no machine is left on it
    00:03:00.080  BLACKOUT  no machine is left on the supply
    00:03:00.100  retire    A: its engine has failed, and it's out of service
    00:20:00.020  shed      demand has outrun the machines on the supply, at 0.0 kW

    joinings   1, the worst 0.0° out of phase
    refusals   0
    shutdowns  0 normal, 1 tripped
    blackouts  1
    frequency  49.95 to 50.02 Hz
    energy     9.7 kWh demanded, 8.8 kWh unserved
    """
  expect_day(machines, profile, log)
}
