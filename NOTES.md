# Notes

## Open questions
- **What are the limits for closing?** SPEC.md gives no numbers. We use 5% of the nominal voltage, 0.2 Hz, and 5° of predicted phase. The 5° includes any doubt about the breaker's delay, and is meant to keep the real angle inside the customary 10°.
- **What does "each prediction made within one electrical cycle" count from?** We count from the zero crossings that the prediction rests on. The controller runs once a cycle, and makes no prediction from a crossing that's older than that.
- **What do technicians do during a run?** Nothing: they change the two files, run the day and read the log.

## Rules that must always hold
1. A breaker is never ordered closed onto a live supply unless the voltage, the frequency difference and the predicted phase are all within limits.
2. Only one generator claims a dead supply, however slow its breaker is.
3. A normal shutdown never opens the breaker of a machine that's still carrying load.
4. A normal shutdown never leaves the center short of power.
5. Every prediction is made within one electrical cycle of the zero crossings that it uses.
6. When the contacts really meet, the machine is in step, so no joining causes a blackout.
7. Every joining, load transfer and refusal is in the log.
