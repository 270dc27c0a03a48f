# instep

A drill for joining mismatched generators. It takes machine ratings and a day's demand, and runs a simulated power station from a black start to its last shutdown. Once in each electrical cycle, a controller reads zero-crossing timers and nudges each throttle and voltage regulator. It orders a slow breaker closed early by its learned delay, and shares the load by rating. Technicians can take a machine in hand and do that joining themselves. It's for practice, and not for real switchgear.

    stet build -o tmp/instep
    tmp/instep samples/machines.csv samples/demand.csv

That day takes a second or two, and its log ends with a summary. Here's one joining:

    11:41:40.020  start     Cummins: engine started
    11:41:59.600  close     Cummins: ordered 179.3 ms early (learned) at +0.0 V, +0.100 Hz, -0.2° [crossings 15.6 ms old]
    11:41:59.800  join      Cummins: contacts met at -0.2° after 180.7 ms; learned delay 179.7 ms
    11:42:34.000  transfer  Cummins: has its share; Lister 22.6 kW, Perkins 56.1 kW, Cummins 32.0 kW

The supply is 400 V and 50 Hz, unless you give `--volts N` or `--hertz 60`. `--seed N` changes the rotors' starting angles and the jitter. An option that's given twice takes its last value. The exit code is 2 for bad input, and 0 for any day that ran, even one with a blackout.

Machines with unlike droops may stray from their shares while the load moves, and briefly pass their ratings. "Has its share" can then be logged minutes after a joining.

## The machines and the demand
Both are CSV. List the machines in the order that they should be called on.

| Column | Meaning | Range |
|-|-|-|
| `name` | What the log calls it | |
| `kw` | Its full load | 1 to 10,000 |
| `volts` | Its voltage with no load, before any nudge | 100 to 15,000 |
| `hertz` | Its frequency with no load, before any nudge | 45 to 65 |
| `breaker_ms` | Its breaker's real closing time, which the controller has to learn | 20 to 500 |
| `droop_percent` | How much full load slows it. Without this column, 4 | 2 to 8 |
| `fails_at` | When its engine dies. Leave the cell empty or the column out for never | HH:MM |

The demand has `time` (00:00 to 24:00, rising) and `kw` (0 to 1,000,000). It moves in a straight line between rows, and the day runs from the first row to the last.

Names are matched exactly, capitals included, but spaces around them don't count. Either file may have one column named `notes`, anywhere and with any text on one line, which changes nothing. A column with no name, as a spreadsheet leaves, is ignored. Any other column that isn't one of that file's own is bad input, even if its cells are all empty, and so is a name that's there twice. Nothing runs, and the message names the file and the first such column.

In these files and the file of orders, a cell that runs over more than one line is bad input, even a note. A lone ditto mark (`"`) begins such a cell. Nothing runs, and the message names the file and the line where that cell begins. Quoted cells on one line are fine. No row of empty cells may come above a header.

## Giving orders
`--orders FILE` reads CSV with the columns `time`, `machine`, `order` and, optionally, `amount`, under the same rules for columns. Times are HH:MM or HH:MM:SS, with up to three decimals of a second. They never fall, and lie from the demand's first row to before its last. `speed` and `volts` need an amount, positive or negative, with up to three decimals. No other order takes one. Anything else, or an unknown machine, is bad input.

Each order is answered in the first cycle whose logged time is at or after its own, in the file's order, before the controller acts.

| Order | What it does |
|-|-|
| `start` | Takes the machine in hand and keeps it running. If it's stopped, it starts at its own settings and warms up for 10 s. |
| `speed`, `volts` | Moves its no-load setting by that many hertz or volts. It's refused if that would pass the stop, 10% from the machine's own setting. |
| `close` | Tries once to close its breaker, in that cycle, on a live or a dead supply. |
| `stop` | Takes the machine in hand and stops it. On the supply, that's a normal shutdown, which is refused unless the other healthy machines staying on it, wherever they're listed, are rated for the next five minutes' demand. If that ceases to be so while it unloads, it takes load back and stays on. |
| `auto` | Hands it back to the controller, as the demand's last row does for all. |
| `look` | Changes nothing. It gives the machine's differences from the supply in voltage, frequency and present phase, and its breaker's believed delay. On a dead supply it compares with nominal, without phase. It's refused if the machine shows no wave. |
| `test` | Times a stopped machine's breaker, by ordering it closed and opening it again as soon as the contacts have met. It's refused if the engine is running, the supply is live, or another machine is joining or leaving. The machine needn't be in hand, and stays in the same hands. |

`speed`, `volts` and `close` are refused unless the machine is in hand, running and off the supply. All but `look` are refused while its breaker is moving or it's out of service.

`close` is refused during warm-up, and has to pass the controller's own checks: 5% of the nominal voltage, 0.2 Hz, 5° of predicted phase, and no other machine joining or leaving. But any slip within limits will do once it has held within 0.02 Hz for 1 s, and no pause follows a refusal. A nudge that hasn't shown in the readings yet counts against it too. An accepted `close` is watched, withdrawn and timed as usual.

A refusal for phase also gives the nearest time at which ordering would be best, which may have gone by, unless the slip is zero. That's an estimate from the measured slip, so it's better the nearer it is. Until a breaker has been timed, the doubt about its delay alone passes 5° at a slip above 0.055 Hz, so aim for 0.04 Hz.

A test teaches the believed delay just as a joining does, which gives `close` a wider window. Its contacts really meet, so give it before the black start, as in `00:00,Perkins,test`, or whenever else the supply is dead. Until the breaker reads open again, it counts as moving, the engine stays stopped, and no machine may claim the supply. A test that's under way at the last row is finished. It counts in the debrief as an order, is no joining, transfer or shutdown, and logs one `timed` line when the contacts meet:

    00:00:00.460  timed     Perkins: contacts met after 423.3 ms; learned delay 423.3 ms

The controller never starts, matches, closes, releases or gives up on a machine in hand, even if load is shed. Off the supply or unloading, that machine counts as no capacity, so the next may be called. Otherwise it counts as usual, and is given its share. A failed engine is handled as any other is.

Each order gets one `order` line, with the reason if it's refused, ahead of its cycle's usual lines. Refused orders don't count in `refusals`. The summary ends with a `debrief` line for each machine that was given orders.

### A worked drill
On the sample day, Perkins is joined by hand so that Lister can be stopped for service. This is samples/orders.csv:

    time,machine,order,amount,notes
    02:00,Perkins,start,,
    02:00:15,Perkins,look,,
    02:00:20,Perkins,speed,-1.46,leave it 0.04 Hz fast
    02:00:20,Perkins,volts,-28,
    02:00:30,Lister,stop,,too soon
    02:00:40,Perkins,close,,a guess
    02:00:40.7,Perkins,close,,the time that the refusal gave
    02:05,Lister,stop,,for service
    03:00,Lister,auto,,
    03:05,Perkins,auto,,

Run it with:

    tmp/instep samples/machines.csv samples/demand.csv --orders samples/orders.csv

Lister can't be stopped while it's alone, and the first `close` is too early. The same seed always gives the same day, so the next try can use the time that the refusal gave. No load is shed for any of this.

    02:00:00.000  order     Perkins: start accepted
    02:00:00.000  start     Perkins: engine started
    02:00:15.000  order     Perkins: look accepted: +28.0 V, +1.500 Hz, +58.3° from the supply; guessed delay 260.0 ms
    02:00:20.000  order     Perkins: speed -1.460 Hz accepted
    02:00:20.000  order     Perkins: volts -28.0 V accepted
    02:00:30.000  order     Lister: stop refused: the machines that stay are rated for 0.0 kW, and 23.2 kW is needed
    02:00:40.000  order     Perkins: close refused: phase could be off by 13.3°, limit 5° [crossings 8.6 ms old]; the nearest best time to order is 02:00:40.700
    02:00:40.700  order     Perkins: close accepted
    02:00:40.700  close     Perkins: ordered 260.0 ms early (guessed) at +0.0 V, +0.039 Hz, +0.3° [crossings 8.6 ms old]
    02:00:41.140  join      Perkins: contacts met at +2.7° after 422.2 ms; learned delay 422.2 ms
    02:01:02.880  transfer  Perkins: has its share; Lister 7.4 kW, Perkins 15.8 kW
    02:05:00.000  order     Lister: stop accepted
    02:05:00.000  transfer  Lister: unloading 6.6 kW to shut down
    02:05:08.820  open      Lister: unloaded to 2.0 kW, so its breaker is ordered open
    02:05:08.880  transfer  Lister: off the supply; Perkins 23.0 kW
    02:05:08.900  stop      Lister: engine stopped

At 03:00 the controller joins Lister again, and at 03:05 it releases Perkins. The summary ends:

    debrief    Lister: orders 3, refused 1, joinings by hand 0, the worst 0.0° out of phase
    debrief    Perkins: orders 7, refused 1, joinings by hand 1, the worst 2.7° out of phase

## What's proved
These hold for each cycle of the controller and for each technician's order, whatever the sensors read. They're about what the controller reads and orders, and not what the machines really do. They don't promise that a joining, a shutdown or a test ever finishes, even after an accepted order.

Closing:
- A breaker is ordered closed onto a live supply only if the measured voltages are within 5% of nominal of each other, the measured frequencies are within 0.2 Hz, and the predicted phases are within 5° for every delay that the breaker is believed able to have.
- While the breaker is on its way and the supply reads live, each cycle predicts again, and the order is withdrawn unless that's within those limits too.
- Each prediction takes each wave's phase from the latest crossing that its timer captured, which is at most one cycle old: a nominal cycle, or the wave's own as measured plus 40 µs. It takes the frequency from the last eight, to the nearest millihertz, and the oldest of those is at most 250 ms old.
- A supply or a machine that reads dead shows no wave. A later one is measured only from crossings that come after the first cycle in which it reads live again.
- A breaker's believed delay changes only when it's timed, by a joining or a test, from the order to its contacts' meeting.
- A dead supply is claimed only if every breaker reads open, no other has been ordered closed, and the machine is measured to be within 5% and 0.2 Hz of nominal.
- Matching gives up on a machine that shows a wave only if its voltage is out of limits, or its throttle is at a stop. That it first tries for a minute is only tested.
- Beside a live supply whose wave is measured, a stop counts only if the machine is less than 0.04 Hz fast at full throttle, or more than 0.04 Hz fast at the lowest. Once its breaker has been timed, those limits are 0.02 and 0.1 Hz.

Shutting down:
- Unless its engine has failed, the breaker of a machine that has joined is ordered open only when it carries at most 5% of its rating, and the machines that stay are healthy and rated for the next five minutes' demand. No connected load that's still wanted is dropped in that cycle.
- That demand is within 2 mW of the straight line between its rows, and the forecast peak is the most that it reaches in those five minutes.
- A healthy engine keeps running until its breaker reads open.

Orders:
- The controller doesn't start a machine in hand, order it closed, or move its controls while it's off the supply. Unless its engine has failed, it doesn't unload, open or stop one either, except after a technician's `stop`.
- An order starts an engine only if it's an accepted `start`, and orders a breaker closed only if it's an accepted `close` to a machine in hand, or an accepted `test`. No order opens a breaker by itself.
- A refused order or a `look` leaves the controller just as it was, and no order changes any machine but its own.
- A healthy machine's `stop` on the supply is accepted just when the other healthy machines that stay are rated for the forecast peak and the connected load.
- A `test` is accepted just when its machine is healthy and stopped, the supply reads dead, and every breaker is open and at rest, but for others that are being tested. Its order to close stands only until the contacts meet, and while the supply reads dead.
- A test never starts an engine or makes a joining, and neither takes a machine in hand nor hands it back. It doesn't end before its breaker reads open, and meanwhile the controller has no machine on the supply, and orders none onto it.
- Each cycle answers the orders that have come due, once each and in the file's order, after the waves are measured and before the controller acts.

The log:
- The controller reports each order to close or open, each withdrawal, joining and leaving, each start, end or reversal of a load transfer, and each of its own tries to close that's refused. Only a machine that has joined can leave.
- A test is reported just once, when its contacts meet or it's withdrawn.
- In each cycle, the answers to technicians' orders and then those reports are passed to the log, once each and in order. Of the lines that an order adds, such as "engine started", only the number is proved. Wording and printing are only tested.

Running:
- The controller's part of every cycle and of every order ends, and uses no heap. Measuring a wave and matching a machine can't panic. Other arithmetic is checked for overflow at run time.

In each input file, the header's names pass their check just when each is empty, or is one of the allowed names and hasn't come before. Reading and trimming the names, and the list of those allowed, are only tested.

Two more proofs suppose something of the equipment:
- If a breaker always takes within 2% of some time from 20 to 500 ms, the believed delay allows for its next stroke, both before it has been timed and after each timing.
- With such a breaker, the contacts really meet within 10°, provided that both waves hold a steady speed of 40 to 70 Hz, and that the timers count every crossing and catch it to within 3 µs.

## What's only tested
- That the simulated breakers and timers are that good, and that the contacts meet within 10° when the speeds aren't steady, as when the load turns from falling to rising during a breaker's stroke.
- That machines do join, share the load and shut down, that one that can't be matched gives way to the next, and that the day ends.
- That a wave that keeps crossing on time is never taken as overdue, and that on a steady supply, a machine that's ordered closed and stays within limits joins, whether it runs fast or slow.
- That the supply stays near nominal however soon it's claimed after a shutdown or a trip, and that a `look` around a claim is right or refused.
- That a machine that can come within the limits for claiming a dead supply does claim it, even at its throttle's stop.
- That on a steady supply, a machine that can run 0.04 Hz fast joins, any that has joined it does so again once its breaker is timed, and one that can then reach 0.1 Hz uses that.
- That there's no blackout while a healthy machine is on the supply, and that the supply stays within 1 Hz and 6% of nominal, except for 10 s after a trip. The generated days run at 50 and 60 Hz, and at 100 to 15,000 V.
- The rest of the rules for orders: the other reasons for refusing one, that a slip has held, how far a nudge moves a setting, what `look` shows, the best time to order, that a machine in hand counts as no capacity, that it stays in hand until an `auto` or the last row, and the debrief. On generated days with generated orders, the contacts and the supply keep the limits above, and leaving out the refused orders leaves the rest of the log the same.
- That a stopped machine is never really connected to a live supply, that each accepted `test` logs one `timed` line, and that a machine that would have joined a steady supply untimed also joins after a test.
- The log's lines. On generated days, each order and movement of a breaker is compared with the wires, and each shortage with the load and the demand's rows. On fixed days, refusals are compared with the times that they're due. The reasons that they give are tested on examples.
- That a cell that runs over its line is refused.
- Reading the input files, the simulation itself, and the wiring that passes the ratings, readings and orders between those and the controller.
- That a prediction is ready in time. No bound on a cycle's steps is proved, and its work grows with the number of machines. test/deadline.stet times every cycle of a busy day with a hundred machines, and fails if the slowest needs more than a tenth of a 60 Hz cycle. With the simulation, it takes about 20 µs. That leaves out technicians' orders, printing, and any pause by the operating system.

## The code
- src/control is the controller, all in integers. Start at panel.stet, which has most of the claims. obey.stet answers technicians' orders, and accuracy.stet is the proof about the real angle.
- src/plant simulates the machines, breakers and timers.
- src/ratings.stet, src/demand.stet and src/orders.stet read the three files, through src/columns.stet.
- src/wiring.stet has the signals between the controller and the plant, src/station.stet connects them, and src/day.stet runs and logs the day.
