# instep

A drill for joining mismatched generators. It takes machine ratings and a day's demand, and runs a simulated power station from a black start to its last shutdown. Once in each electrical cycle, a controller reads zero-crossing timers and nudges each throttle and voltage regulator. It orders a slow breaker closed early by its learned delay, and shares the load by rating. It's for practice, and not for real switchgear.

    stet build -o tmp/instep
    tmp/instep samples/machines.csv samples/demand.csv

That day takes a second or two, and its log ends with a summary. Here's one joining:

    11:41:40.020  start     Cummins: engine started
    11:41:59.600  close     Cummins: ordered 179.3 ms early (learned) at +0.0 V, +0.100 Hz, -0.2° [crossings 15.6 ms old]
    11:41:59.800  join      Cummins: contacts met at -0.2° after 180.7 ms; learned delay 179.7 ms
    11:42:34.000  transfer  Cummins: has its share; Lister 22.6 kW, Perkins 56.1 kW, Cummins 32.0 kW

The supply is 400 V and 50 Hz, unless you give `--volts N` or `--hertz 60`. `--seed N` changes the rotors' starting angles and the jitter. The exit code is 2 for bad input, and 0 for any day that ran, even one with a blackout.

Machines with unlike droops may stray from their shares while the load moves, and briefly pass their ratings. "Has its share" can then be logged minutes after a joining.

## The two files
Both are CSV. List the machines in the order that they should be called on.

| Column | Meaning | Range |
|-|-|-|
| `name` | What the log calls it | |
| `kw` | Its full load | 1 to 10,000 |
| `volts` | Its voltage with no load, before any nudge | 100 to 15,000 |
| `hertz` | Its frequency with no load, before any nudge | 45 to 65 |
| `breaker_ms` | Its breaker's real closing time, which the controller has to learn | 20 to 500 |
| `droop_percent` | How much full load slows it. Without this column, 4 | 2 to 8 |
| `fails_at` | When its engine dies. Leave the cell empty or the column out for never | HH:MM |

The demand has `time` (00:00 to 24:00, rising) and `kw` (0 to 1,000,000). It moves in a straight line between rows, and the day runs from the first row to the last.

Names are matched exactly, capitals included, but spaces around them don't count. Either file may have one column named `notes`, anywhere and with any text, which changes nothing. A column with no name, as a spreadsheet leaves, is ignored. Any other column that isn't one of that file's own is bad input, even if its cells are all empty, and so is a name that's there twice. Nothing runs, and the message names the file and the first such column.

## What's proved
These hold for each cycle of the controller, whatever its sensors read.

Closing:
- A breaker is ordered closed onto a live supply only if the measured voltages are within 5% of nominal of each other, the measured frequencies are within 0.2 Hz, and the predicted phases are within 5° for every delay that the breaker is believed able to have.
- Until the breaker reads closed, that order stands only while each cycle's new prediction is within those limits too.
- Each prediction takes each wave's phase from the latest crossing that its timer captured, which is at most one cycle old. It takes the frequency from the last eight, to the nearest millihertz, and the oldest of those is at most 250 ms old.
- A breaker's believed delay changes only when it's timed, from the order to its contacts' meeting.
- A dead supply is claimed only if every breaker reads open, no other has been ordered closed, and the machine is measured to be within 5% and 0.2 Hz of nominal.
- Matching gives up on a machine that shows a wave only if its throttle is at its stop, or its voltage is out of limits. On a live supply whose wave is measured, that stop has to leave the machine less than 0.04 Hz fast at the top, or more than that at the bottom. Once its breaker has been timed, those limits are 0.02 and 0.1 Hz.

Shutting down:
- Unless its engine has failed, a machine's closed breaker is ordered open only when it carries at most 5% of its rating, and the machines that stay are healthy and rated for the next five minutes' demand. No connected load that's still wanted is dropped in that cycle.
- That demand is within 2 mW of the straight line between its rows, and the forecast peak is the most that it reaches in those five minutes.
- A healthy engine keeps running until its breaker reads open.

The log:
- Each order to close or open, each withdrawal, joining and leaving, and each start, end or reversal of a load transfer makes its own kind of event. So does each try to close that's refused. Only a machine that has joined can leave.
- Each cycle's events are passed on to be logged, once each and in order. Wording and printing them is only tested.

Running:
- Every cycle ends, and uses no heap. Measuring a wave and matching a machine can't panic. Other arithmetic is checked for overflow at run time.

In either input file, the header's names pass their check just when each is empty, or is one of the allowed names and hasn't come before. Reading and trimming the names, and the list of those allowed, are only tested.

Two more proofs suppose something of the equipment:
- If a breaker always takes within 2% of some time from 20 to 500 ms, the believed delay allows for its next stroke, both before it has been timed and after each timing.
- With such a breaker, the contacts really meet within 10°, provided that both waves hold a steady speed of 40 to 70 Hz, and that the timers count every crossing and catch it to within 3 µs.

## What's only tested
- That the simulated breakers and timers are that good, and that the contacts meet within 10° when the speeds aren't steady, as when the load turns from falling to rising during a breaker's stroke.
- That machines do join, share the load and shut down, and that one that can't be matched gives way to the next.
- That on a steady supply, a machine that can run 0.04 Hz fast joins, any that has joined it does so again once its breaker is timed, and one that can then reach 0.1 Hz uses that.
- That there's no blackout while a healthy machine is on the supply, and that the supply stays within 1 Hz and 6% of nominal, except for 10 s after a trip. The generated days run at 50 and 60 Hz, and at 100 to 15,000 V.
- The log's lines. On generated days, each order and movement of a breaker is compared with the wires, and each shortage with the load. On fixed days, refusals are compared with the times that they're due. The reasons that they give are tested on examples.
- Reading the input files, the simulation itself, and the wiring that passes the ratings, readings and orders between those and the controller.
- That a prediction is ready in time. No bound on a cycle's steps is proved, and its work grows with the number of machines. test/deadline.stet times every cycle of a busy day with a hundred machines, and fails if the slowest needs more than a tenth of a 60 Hz cycle. With the simulation, it takes about 20 µs. That leaves out printing, and any pause by the operating system.

## The code
- src/control is the controller, all in integers. Start at panel.stet, which has most of the claims. accuracy.stet is the proof about the real angle.
- src/plant simulates the machines, breakers and timers.
- src/ratings.stet and src/demand.stet read the two files, through src/columns.stet.
- src/wiring.stet has the signals between those two, src/station.stet connects them, and src/day.stet runs and logs the day.
