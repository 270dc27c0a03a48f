# instep

instep lets technicians practice joining mismatched generators without causing a blackout. You give it some machines and a day's demand for power. It simulates that day, starting with every engine stopped, and prints a log. It isn't for real switchgear.

The machines feed one shared **supply**, each through a slow switch called a **breaker**. The supply is live while any machine feeds it, and dead otherwise. Before a machine joins a live supply, its voltage, frequency and phase have to match the supply's. The difference in frequency is the **slip**, and a small slip brings the two waves slowly into phase. A **controller** adjusts each machine, learns how long its breaker takes, and orders it closed that much early. It then shares the load by rating. The first machine has nothing to match, so it just **claims** the dead supply. A technician can take a machine **in hand**, which means running it by orders in the controller's place.

## Running a day
The file samples/machines.csv lists three machines:

    name,kw,volts,hertz,breaker_ms,droop_percent
    Lister,40,400,50,90,4
    Perkins,100,428,51.5,420,3
    Cummins,60,380,48.8,180,6

The file samples/demand.csv gives the demand in kilowatts:

    time,kw
    00:00,24
    05:00,22
    06:30,85
    08:00,135
    10:00,80
    12:30,125
    15:00,70
    19:00,165
    21:30,75
    23:00,25
    24:00,24

Build the program and run that day, which takes a second or two:

    stet build -o tmp/instep
    tmp/instep samples/machines.csv samples/demand.csv

The log begins as follows. Lister claims the supply, and demand is **shed**, or left unserved, until it has taken up the load. Perkins joins it before the morning's peak.

    00:00:00.020  start     Lister: engine started
    00:00:00.020  shed      demand has outrun the machines on the supply, at 0.0 kW
    00:00:11.020  close     Lister: claims the dead supply
    00:00:11.120  join      Lister: contacts met on a dead supply after 91.0 ms; learned delay 91.0 ms
    00:00:14.100  transfer  Lister: has its share; Lister 2.4 kW
    00:00:41.100  serve     the whole demand of 24.0 kW is connected
    05:09:17.160  start     Perkins: engine started
    05:09:33.300  close     Perkins: ordered 260.0 ms early (guessed) at +0.0 V, +0.043 Hz, +0.0° [crossings 1.0 ms old]
    05:09:33.720  join      Perkins: contacts met at +2.3° after 415.9 ms; learned delay 415.9 ms
    05:09:56.980  transfer  Perkins: has its share; Lister 9.1 kW, Perkins 19.9 kW

The log ends with a summary:

    joinings   5, the worst 2.3° out of phase
    refusals   0
    shutdowns  5 normal, 0 tripped
    blackouts  0
    frequency  49.87 to 50.05 Hz
    energy     1944.7 kWh demanded, 0.2 kWh unserved

The supply is 400 V and 50 Hz, unless you give `--volts N` or `--hertz 60`. `--seed N` changes the rotors' starting angles and the jitter. An option that's given twice takes its last value. The exit code is 2 for bad input, and 0 for any day that ran, even one with a blackout.

## The input files
List the machines in the order that they should be called on.

| Column | Meaning | Range |
|-|-|-|
| `name` | What the log calls it | |
| `kw` | Its full load | 1 to 10,000 |
| `volts` | Its voltage with no load, before any nudge | 100 to 15,000 |
| `hertz` | Its frequency with no load, before any nudge | 45 to 65 |
| `breaker_ms` | Its breaker's real closing time, which the controller has to learn | 20 to 500 |
| `droop_percent` | How much full load slows it. Without this column, 4 | 2 to 8 |
| `fails_at` | When its engine dies. Leave the cell empty or the column out for never | HH:MM |

Machines with unlike droops may stray from their shares while the load moves, and briefly pass their ratings. "Has its share" can then be logged minutes after a joining.

The demand has `time` (00:00 to 24:00, rising) and `kw` (0 to 1,000,000). It moves in a straight line between rows, and the day runs from the first row to the last.

Every file is CSV. Column names are matched exactly, but spaces around them don't count. One column named `notes` is ignored, and so is any with no name. Any other unknown or repeated column is bad input, even if it's empty, and so is a row of empty cells above the header. A cell may be quoted, but it may not run over more than one line, as one that begins with a lone ditto mark (`"`) does. With bad input nothing runs, and the message names the file and the first such column or line.

## Giving orders
`--orders FILE` reads the columns `time`, `machine`, `order` and, optionally, `amount`. Times are HH:MM or HH:MM:SS, with up to three decimals of a second. They never fall, and lie from the demand's first row to before its last. `speed` and `volts` need a positive or negative amount, with up to three decimals, and no other order takes one. The log answers each order, and gives the reason for any refusal.

| Order | What it does |
|-|-|
| `start` | It takes the machine in hand and keeps it running. A stopped one starts, and warms up for 10 s. |
| `speed`, `volts` | These move the machine's no-load setting by that many hertz or volts, up to 10% from its own. |
| `close` | It tries once to close the breaker, on a live or a dead supply. |
| `stop` | It takes the machine in hand, unloads it and stops it. On the supply, it's refused unless the other healthy machines that stay are rated for the next five minutes' demand. |
| `auto` | It hands the machine back to the controller, as the demand's last row does for all. |
| `look` | It shows how far the machine's voltage, frequency and phase are from the supply's, and its breaker's believed delay. |
| `test` | It times a stopped machine's breaker, by closing it and opening it again. The supply has to be dead, so give it early, as in `00:00,Perkins,test`. |

`speed`, `volts` and `close` are refused unless the machine is in hand, running and off the supply. The controller never starts, matches, closes, releases or gives up on a machine in hand, even if load is shed, but it may call the next machine instead.

`close` has to pass the controller's own limits: 5% of the nominal voltage, 0.2 Hz of slip and 5° of predicted phase, with no other machine joining or leaving. The slip also has to have held for a second. Until a breaker has been timed, by a joining or a `test`, the doubt about its delay alone passes 5° at a slip above 0.055 Hz, so aim for 0.04 Hz. A refusal for phase estimates the nearest best time to order, which may have gone by.

NOTES.md has the finer rules.

### A worked drill
On the sample day, Perkins is joined by hand so that Lister can be stopped for service. This is samples/orders.csv:

    time,machine,order,amount,notes
    02:00,Perkins,start,,
    02:00:15,Perkins,look,,
    02:00:20,Perkins,speed,-1.46,leave it 0.04 Hz fast
    02:00:20,Perkins,volts,-28,
    02:00:30,Lister,stop,,too soon
    02:00:40,Perkins,close,,a guess
    02:00:40.7,Perkins,close,,the time that the refusal gave
    02:05,Lister,stop,,for service
    03:00,Lister,auto,,
    03:05,Perkins,auto,,

Run it with:

    tmp/instep samples/machines.csv samples/demand.csv --orders samples/orders.csv

Lister can't be stopped while it's alone, and the first `close` is too early. The same seed always gives the same day, so the next try can use the time that the refusal gave. No load is shed for any of this.

    02:00:00.000  order     Perkins: start accepted
    02:00:00.000  start     Perkins: engine started
    02:00:15.000  order     Perkins: look accepted: +28.0 V, +1.500 Hz, +58.3° from the supply; guessed delay 260.0 ms
    02:00:20.000  order     Perkins: speed -1.460 Hz accepted
    02:00:20.000  order     Perkins: volts -28.0 V accepted
    02:00:30.000  order     Lister: stop refused: the machines that stay are rated for 0.0 kW, and 23.2 kW is needed
    02:00:40.000  order     Perkins: close refused: phase could be off by 13.3°, limit 5° [crossings 8.6 ms old]; the nearest best time to order is 02:00:40.700
    02:00:40.700  order     Perkins: close accepted
    02:00:40.700  close     Perkins: ordered 260.0 ms early (guessed) at +0.0 V, +0.039 Hz, +0.3° [crossings 8.6 ms old]
    02:00:41.140  join      Perkins: contacts met at +2.7° after 422.2 ms; learned delay 422.2 ms
    02:01:02.880  transfer  Perkins: has its share; Lister 7.4 kW, Perkins 15.8 kW
    02:05:00.000  order     Lister: stop accepted
    02:05:00.000  transfer  Lister: unloading 6.6 kW to shut down
    02:05:08.820  open      Lister: unloaded to 2.0 kW, so its breaker is ordered open
    02:05:08.880  transfer  Lister: off the supply; Perkins 23.0 kW
    02:05:08.900  stop      Lister: engine stopped

At 03:00 the controller joins Lister again, and at 03:05 it releases Perkins. The summary ends:

    debrief    Lister: orders 3, refused 1, joinings by hand 0, the worst 0.0° out of phase
    debrief    Perkins: orders 7, refused 1, joinings by hand 1, the worst 2.7° out of phase

## What's proved
In the source, a `claim` is a statement that the compiler proves for every input, and has nothing to do with claiming a supply. The claims have the details of what follows, and `stet prove` checks them.

These hold in every cycle and for every order, whatever the sensors read:
- A breaker is ordered closed onto a live supply only if the measured voltage, slip and predicted phase are within the limits above, for every delay that the breaker is believed able to have. The order is withdrawn if they leave those limits while it's on its way and the supply reads live. Each prediction takes its phases from zero crossings that are at most about one cycle old.
- A dead supply is claimed only by a machine within 5% and 0.2 Hz of nominal, when every breaker reads open and no other has been ordered closed.
- A healthy machine is taken off the supply only when it carries at most 5% of its rating, and the healthy machines that stay are rated for the next five minutes' demand. Its engine runs until its breaker reads open.
- The controller gives up on a machine that shows a wave only if its voltage is out of limits or its throttle has run out of travel.
- The controller doesn't start or close a machine in hand. Each order is answered once, and a refused one changes nothing. A `test` is accepted only on a supply that reads dead, and never starts an engine.
- The controller reports each joining, each load transfer and each of its own tries to close that's refused. Those reports and the answers to orders are passed to the log, once each.
- The controller's work ends, and uses no heap.

Those proofs are about what the controller reads and orders, and not what the machines really do. They don't promise that a joining, a shutdown or a test ever finishes. Measuring a wave and matching a machine are proved never to panic, but other arithmetic is checked for overflow as it runs.

One more proof shows that the contacts really meet within 10°. It supposes that the breaker always takes within 2% of some time from 20 to 500 ms, that both waves hold a steady speed of 40 to 70 Hz, and that the timers catch every crossing to within 3 µs.

## What's only tested
`stet test --scripts` runs fixed and generated days to check the rest:
- The simulated breakers and timers are as good as that proof supposes, and the contacts meet within 10° even when the speeds aren't steady.
- Machines do join, share the load and shut down, one that can't be matched gives way to the next, and the day ends.
- There's no blackout while a healthy machine is on the supply. The supply stays within 1 Hz and 6% of nominal, except for 10 s after a failed engine is tripped off it. A stopped machine is never really connected to a live supply.
- Most of the finer rules are only tested, as are the log's wording, its lines about shortages, the simulation and its wiring to the controller. So is reading the files, apart from the proved check for unknown or repeated column names.
- A prediction is ready in time. No bound on a cycle's work is proved, and it grows with the number of machines. test/deadline.stet fails if any cycle with a hundred machines takes more than a tenth of a 60 Hz cycle. That leaves out orders, printing and any pause by the operating system.

## The code
- src/control is the controller. To follow one cycle, read `Panel.step` in panel.stet and then `Unit.step` in unit.stet. matcher.stet matches a machine, closing.stet judges each try to close, and obey.stet answers orders.
- src/control/rules states the rules that the claims name, and the proofs folders hold the longer steps of their proofs. accuracy.stet is the proof about the real angle.
- src/plant simulates the machines, breakers and timers. src/station.stet connects it to the controller by the signals in src/wiring.stet, and src/day.stet runs and logs the day.
- src/ratings.stet, src/demand.stet and src/orders.stet read the three files.
- Tests are beside their modules, and src/logs compares whole logs. drawn.tests, logbook.tests and mains.tests hold the helpers that they share.
