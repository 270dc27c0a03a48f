# Notes

## Rules that must always hold
1. A breaker is never ordered closed onto a live supply unless the voltage, the frequency difference and the predicted phase are all within limits.
2. Only one generator claims a dead supply, however slow its breaker is.
3. No joining upsets the supply. The contacts really meet in step, and claiming a dead supply never swings it more than 1 Hz from nominal, however soon after a shutdown.
4. A normal shutdown never leaves the center short of power, or opens the breaker of a machine that's still carrying load. A healthy engine keeps running until its breaker is really open.
5. Every prediction is made within one cycle of each wave's newest zero crossing, and uses no crossing that's more than 250 ms old. A cycle is the nominal one, or the wave's own plus 40 µs if that's longer. Only a later crossing counts as overdue.
6. On a steady supply, a machine that's ordered closed and stays within limits joins, whether it runs fast or slow.
7. A breaker's believed delay changes only when that breaker is timed, and being timed never makes a machine unable to join.
8. A stopped machine is never connected to a live supply. A test never starts an engine or counts as a joining.
9. A machine in hand is started or ordered closed only by a technician's accepted order, and no order gets around a rule for closing, claiming or shutting down.
10. Every order is answered once, and a refused one changes nothing.
11. Every joining, load transfer, refusal and shortage is in the log.
12. No row of an input file, and no named column but `notes`, is ever silently lost.

## Other rules
These are the ones that SPEC.md and README.md don't give.

### Machines that aren't in hand
- A machine starts when the next five minutes' peak is above 80% of the ratings of the machines in service that are listed before it. It's shut down when that peak is at most 70% of those that are on the supply. With no demand, every machine stops.
- An incoming machine is run 0.1 Hz fast, or 0.04 Hz fast until its breaker has been timed. On a dead supply it's run at nominal.
- A machine tries to close when the waves are about to align, or at once on a dead supply. It's refused until its speed has been within 0.02 Hz of that target for 1 s. After a refusal, it waits 5 s.
- Matching may move a throttle or a regulator by 10%, which is its stop. With its throttle there, a machine may claim a dead supply at any speed within limits that has held, and one that's timed and can't reach 0.1 Hz joins a live supply at any slip above zero.
- A machine is retired for the day after a minute in which it shows no wave, its regulator is at a stop with the voltage out of limits, or its throttle is at a stop that keeps it from closing. Beside a live supply, that's a stop that keeps it from running 0.04 Hz fast, or 0.02 to 0.1 Hz once it's timed, even if a changing load has moved the supply. On a dead supply it's either stop, but within 0.2 Hz the minute begins again whenever another breaker is in the way.

### Every machine
- An engine begins each run at its own settings, warms up for 10 s, and is at rest as soon as it's stopped.
- A supply or a machine below 10% of the nominal voltage is dead, and shows no wave. A wave is measured from its last eight crossings, and a new one only from those after the cycle in which it came.
- A breaker's delay is guessed as 260 ± 250 ms until it's timed, and the 5° limit includes that doubt. Nothing learned is kept between runs.
- Closing is refused for 3 s after another breaker has moved or a transfer has begun. A breaker still counts as moving in the cycle that first reads it open.
- An order to close onto a live supply is withdrawn if a crossing is overdue. The machine then matches again.
- A failed engine's breaker is tripped without unloading, any order to close but a test's is withdrawn, and the load is cut at once to what the rest can carry.
- A machine's throttle isn't lowered while the others drive it, and no machine is asked for more than 105% of its rating.

### The load
- The connected load moves by at most 2% of the running capacity each second, and its power factor is 0.9. If demand falls faster, a load bank takes the difference.
- Demand above the connected load is shed, and that's logged unless the next cycle can make it up. A shortage ends with no line when the demand is zero, even for an instant, and each later one gets its own `shed`.
- Losing the supply while there's no demand isn't a blackout.
- The last shutdown follows the last row of demand, so the log can run past 24:00. That row starts no machine that a technician has stopped.

### Technicians' orders
- An order is answered in the first cycle whose logged time is at or after its own, in the file's order, before the controller acts. Its line comes ahead of that cycle's others. A refused one doesn't count in `refusals`, and each machine that was given orders gets a `debrief` line.
- Every order but `look` is refused while the machine's breaker is moving or it's out of service. `close` is refused during warm-up too. No pause follows its refusal, and an accepted one is watched, withdrawn and timed as the controller's is.
- A machine in hand counts as no capacity while it's off the supply or unloading. Otherwise it counts as usual and is given its share, and its engine's failure is handled as any other's is.
- A speed has held if every reading of its slip in the last second is within 0.02 Hz of the latest. That second may fall in warm-up, or before the machine was taken in hand.
- A `speed` that leaves the setting more than 0.02 Hz from the measured speed begins that second again. A `close` also needs the voltage that the regulator is set to within limits.
- `look` and `close` are refused if the machine shows no wave or a newly claimed supply hasn't been measured, and `close` while a crossing is overdue. On a dead supply, `look` compares with nominal and gives no phase.
- An amount of zero is allowed, and the log rounds an order's volts to a tenth. The best time to order is never before 00:00, and none is given at a slip of zero.
- A joining is by hand if a technician ordered it, even if the last row has handed the machine back since.
- A `stop` needs no 70% margin, and the machines that stay may be listed anywhere, but they have to be rated for what a load bank is taking too. The machine no longer counts as staying, and waits the same 3 s as a closing before it unloads. If it's needed again by then or while it unloads, it stays on and takes any load back, and the `stop` isn't tried again.
- A `test` leaves the machine in the same hands. It's refused while another machine is joining or leaving, but several breakers may be tested at once. Until the breaker reads open again, it counts as moving, the engine stays stopped, and no machine may claim the supply.
- A `test` logs one `timed` line as the contacts meet, and is no transfer or shutdown. It's withdrawn if the supply should read live before then. It's finished even after the last row, or if its engine fails, and the failed machine is retired once the breaker is open.

### The files
- A machine's name in an order is matched exactly, and an unknown machine or order is bad input.
- A row of empty cells below the header is skipped, and one that has only a note is bad input.
- A CR by itself inside a quoted cell counts as the end of a line.
