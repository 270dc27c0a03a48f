# Notes

## Rules that must always hold
1. A breaker is never ordered closed onto a live supply unless the voltage, the frequency difference and the predicted phase are all within limits.
2. Only one generator claims a dead supply, however slow its breaker is.
3. A normal shutdown never opens the breaker of a machine that's still carrying load, and a healthy engine keeps running until its breaker is really open.
4. A normal shutdown never leaves the center short of power.
5. Every prediction is made within one electrical cycle of each wave's newest zero crossing, which gives its phase, and its frequencies use no crossing that's more than 250 ms old. A cycle is the nominal one, or the wave's own plus 40 µs if that's longer. The 40 µs allow for the timer's jitter, and for a measured frequency that trails a slowing wave.
6. When the contacts really meet, the machine is in step, so no joining causes a blackout.
7. Every joining, load transfer and refusal is in the log.
8. No named column but `notes` is ever silently ignored.
9. Having its breaker timed never makes a machine unable to join.
10. A machine in hand is started or ordered closed only by a technician's accepted order.
11. Every order is answered once, and a refused one changes nothing.
12. No order gets around a rule for closing, claiming or shutting down.
13. A test never starts an engine, and never counts as a joining.
14. A breaker's believed delay changes only when that breaker is timed.
15. A stopped machine is never connected to a live supply.
16. On a steady supply, a machine that's ordered closed and stays within limits joins, whether it runs fast or slow. No order is refused or withdrawn as overdue while both waves keep crossing on time.
17. Every shortage is in the log.
18. Claiming a dead supply never swings it more than 1 Hz from nominal, however soon after a shutdown.
19. No row of an input file is ever hidden inside another's cell.

## Other rules
- Technicians give orders in a third file, and README.md has the rules for them. What's said below of starting, matching, trying to close, retiring and releasing is about the machines that aren't in hand.
- A machine in hand that's off the supply or unloading isn't counted among those in service.
- A slip has held if every reading of the last second is within 0.02 Hz of the latest. That second may fall in warm-up, or before the machine was taken in hand.
- A `close` that follows a nudge too soon for it to show is refused. A `speed` that leaves the setting more than 0.02 Hz from the measured speed begins the 1 s again, and the voltage that the regulator is set to has to be within limits too.
- A breaker can't be isolated from the supply, so it's tested only while that's dead and no other machine is joining or leaving. On a day that begins with demand, that's the 11 s before the black start.
- A test doesn't claim the supply, so several breakers may be tested at once. A machine that tries to claim it meanwhile is refused, and the controller then waits its usual 5 s.
- A breaker that has opened, after a test or a shutdown, still counts as moving in the cycle that first reads it open.
- A test is withdrawn if the supply should read live before its contacts meet.
- A stopped engine is at rest at once, so `test` may follow `stop` in the same cycle.
- If an engine fails during its breaker's test, the test is finished, and the machine is retired once the breaker is open.
- A supply or a machine below 10% of the nominal voltage shows no wave, so a stopped engine shows none from the next cycle. A new wave is measured from eight crossings, after the cycle in which it came.
- `look` and `close` are also refused for the few cycles in which a newly claimed supply hasn't been measured, and `close` in a cycle when a zero crossing is overdue.
- The best time to order may have gone by, but is never before 00:00.
- A joining is by hand if a technician ordered it, even if the last row has handed the machine back since.
- An amount of zero is allowed, and moves nothing. The log rounds an order's volts to a tenth, as it does any others.
- The last row of demand starts no machine that a technician has stopped.
- A technician's `stop` needs the machines that stay to be rated for the demand, wherever they're listed, and not for the controller's 70% margin. They also have to be rated for the connected load, if a load bank is taking some.
- After a `stop`, unloading waits its turn, until 3 s after another breaker has moved or a transfer has begun. The machine no longer counts as staying. If it's needed again by then, the log says that it stays on. A `stop` that's called off isn't tried again.
- A row of empty cells below the header is skipped. One that has a note and nothing else is bad input, since its values are missing.
- A CR by itself inside a quoted cell counts as the end of a line.
- The limits for closing are 5% of the nominal voltage, 0.2 Hz, and 5° of predicted phase. The 5° includes any doubt about the breaker's delay.
- A supply is dead below 10% of its nominal voltage. To claim it, a machine has to be within the voltage and frequency limits of nominal. The controller claims it once the speed has been within 0.02 Hz of nominal for 1 s, or has held for 1 s and the throttle is at either stop.
- A machine starts when the next five minutes' peak is above 80% of the ratings of the machines in service that are listed before it. It's shut down when that peak is at most 70% of those that are on the supply. With no demand, every machine stops.
- An engine warms up for 10 s, and begins each run at its own settings.
- An incoming machine is run 0.1 Hz fast. Until its breaker has been timed, the delay is guessed as 260 ± 250 ms, and it's run 0.04 Hz fast. Nothing learned is kept between runs.
- A machine whose throttle can bring it to 0.04 Hz above a steady supply joins it, and isn't retired for its speed. If its breaker has been timed and it can't reach 0.1 Hz, it closes at whatever slip its throttle's stop gives, so long as it's faster than the supply.
- A machine tries to close when the waves are about to align, or at once on a dead supply. After a refusal, it waits 5 s before it tries again.
- Closing is also refused until the machine's speed has held for 1 s, and for 3 s after another breaker has moved or a transfer has begun.
- While a breaker is on its way to a live supply, each cycle predicts again, and the order is withdrawn if that's out of limits. It's also withdrawn if a crossing is overdue by rule 5. The machine then matches again.
- Matching may move a throttle or a regulator by 10%. A machine is out of service for the day after a minute in which it shows no wave, its regulator is at that stop with its voltage still out of limits, or its throttle is at that stop without a slip to close at. That slip is 0.04 Hz, or 0.02 to 0.1 Hz once its breaker has been timed. On a dead supply, a machine at that stop has the minute to claim it, and if it's within 0.2 Hz, the minute begins again whenever another machine's breaker is in the way.
- The slip is judged against the supply as it is. So a machine that's too slow for a steady supply may join while rising load holds the frequency down, and be retired the next time. And one that's only just fast enough may be retired if falling load holds the frequency up for a minute.
- A machine's throttle isn't lowered while the others drive it, and no machine is asked for more than 105% of its rating.
- Machines with unlike droops may stray from their shares while the load moves, and briefly pass their ratings.
- The connected load moves by at most 2% of the running capacity each second. Demand above it is shed, and that's logged unless the next cycle can make it up. So a day that begins with demand begins with shedding, until the black start is done. If demand falls faster than that, a load bank takes the difference.
- A shortage ends when the demand is zero, even for an instant, and that needs no line. Each later one gets its own `shed`.
- A failed engine's breaker is tripped without unloading, any order to close but a test's is withdrawn, and the load is cut at once to what the rest can carry.
- The supply has no limit on frequency or voltage for 10 s after a trip.
- Losing the supply while there's no demand isn't a blackout. Demand that comes later is logged as shed.
- The load's power factor is 0.9, and a breaker's delay scatters by 2%.
- The last shutdown follows the last row of demand, so the log can run past 24:00.
