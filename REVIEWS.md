# Reviews
The three bugs below have since been mended, as have the claim at a throttle's stop, the `look` at a stopped engine and the ditto marks. The owner has left the other points as they are.

## 2027-01-08, of dca74a9
One bug was found, and the program wasn't changed.

### Bug: at some steady demands, a machine that runs a little slow can't be joined by hand
machines.csv:

    name,kw,volts,hertz,breaker_ms
    A,100,400,50,100
    B,100,400,50,420

demand.csv:

    time,kw
    00:00,36
    00:30,36

orders.csv:

    time,machine,order,amount
    00:00,B,test,
    00:01,B,start,
    00:01,B,speed,-0.1
    00:02:09.92,B,close,
    00:02:19.92,B,close,
    00:02:29.92,B,close,

Run `instep machines.csv demand.csv --orders orders.csv`.

**The right answer** is that B joins, if not at the first try then at a later one. The supply is steady, B's breaker is timed, and each `close` is within 0.3° of in phase. README.md says that "any slip within limits will do once it has held". NOTES.md allows a withdrawal for a missed crossing, but as something that "a slow supply does now and then".

**What it did.** Each `close` is accepted and then withdrawn, and the debrief has no joining by hand:

    00:02:09.920  close     B: ordered 418.2 ms early (learned) at +0.0 V, -0.100 Hz, -0.1° [crossings 19.7 ms old]
    00:02:10.200  refuse    B: a zero crossing is overdue, so the order to close is withdrawn

No other time works either. Each of the 3,000 cycles from 00:02 to 00:03 was tried in a run of its own: 68 were accepted, and none joined. The "nearest best time to order" was followed for each of the 166 turns to the end of the day, and none joined. So the program keeps sending a technician to a time that fails, and nothing says to change the slip. With `speed,0.1`, all 166 join.

A demand of 75 kW does the same. At 50 kW, a `close` at the advised time failed for 51 of 982 seeds with B 0.1 Hz slow, and for 2 of 973 with it 0.1 Hz fast. The controller's own joinings weren't seen to be held up.

### For the owner to decide
These follow README.md or NOTES.md, or come close, so they aren't counted as bugs.
1. **Should the controller claim a dead supply with a machine that's within limits, but can't reach nominal?** Take the one machine `A,100,400,45.4,100` and a demand of 20 kW. It holds 49.94 Hz, is refused every 5 s because "its speed hasn't settled", and is retired at 00:01:15. The center gets no power all day. NOTES.md gives that rule, but the logged reason misleads, since the speed is steady.
2. **Should an overload be logged?** With `A,100,400,50,100,8`, `B,20,400,50,100,2` and a demand that rises from 70 to 120 kW between 00:03 and 00:04, B is above 102% of its rating for 12 s. On generated days, the longest such spell was 48 s. The highest peak was 147%, for about 0.1 s, as a 5,000 kW machine joined by hand. README.md says only "briefly", and no line of the log warns of it. These figures came from a scratch copy that printed more.
3. **Should a machine that only just joined be shut down?** Take `A,100,400,50,100,8` and `B,100,400,45.45,100,4`, with 0 kW at 00:00, 100 at 00:01 and 00:02, 20 at 00:03 and 00:12, and 150 at 00:13 and 00:18. B joins while the load rises, is shut down, and is retired when it's called again. A third of the 150 kW then goes unserved.
4. **Should a breaker be testable on a live supply?** This is the open question in NOTES.md. On a day that begins with demand, a `test` at 00:00:30 is refused, and one at 00:00:10.9 delays the black start by 5 s.

Three small things:
- `look` is accepted 40 ms after a `stop`, and shows -400.0 V with a normal frequency.
- A machine that's running in hand at the last row may then be joined just for the load bank, and that counts in `joinings`.
- A row of empty cells above the header isn't skipped, and the file is refused.

### What was tried, and held
- 80,000 generated days of up to 30 minutes, with 1 to 6 machines of 1 to 10,000 kW, settings at the stops, failing engines, and bursts of orders around the black start and the last row. A separate checker of the log found no panic, hang, lost order, untimed test, contact beyond 7°, or blackout without a trip.
- 30,000 of those in the scratch copy, cycle by cycle. Except for 10 s after a trip, the supply kept within 0.5 Hz and about 5%. No stopped machine was on a live supply.
- 6,000 days with a machine near its stops, with and without a `test`. A test never cost it its joining.
- 400 days with 10 to 100 machines, and a whole day of 120 machines at 1,000,000 kW, which took 24 s.
- Files with a byte order mark, CRLF, blank rows, stray quotes, ragged rows, names in other scripts, and numbers and times at their limits. Also a link, a pipe, a folder, and the log as input.
- The log lines that README.md quotes, which all match.

## 2027-01-08, of 48028e1
This one looked where the last didn't. Two small bugs were found, and the program wasn't changed. The last review's bug is still open.

### Bug: claiming the supply just after a shutdown can swing it by 1.5 Hz
machines.csv:

    name,kw,volts,hertz,breaker_ms
    A,100,400,50,100
    B,100,400,50,20

demand.csv:

    time,kw
    00:00,20
    00:01,20
    00:02,0
    00:20,0

orders.csv:

    time,machine,order
    00:00:30,B,start
    00:02:03.1,B,close
    00:02:03.2,B,look

Run `instep machines.csv demand.csv --orders orders.csv --seed 7`.

**The right answer** is a supply that stays near 50 Hz, since B is running at 50 Hz with no load. README.md says that it stays within 1 Hz except after a trip, and nothing trips. The `look` should show no slip, since B is the only machine on the supply, or be refused, as NOTES.md says of a supply that hasn't been measured yet.

**What it did.** B claims the supply, and then:

    00:02:03.200  order     B: look accepted: +0.0 V, +12.823 Hz, +44.7° from the supply; learned delay 19.7 ms
    frequency  49.48 to 51.51 Hz

The swing is there without the `look`. With the `close` one cycle later, the range is 49.95 to 50.01 Hz. It passed 1 Hz for 28 of 100 seeds, and the worst reached 51.67 Hz. The case is narrow: the `close` is in the first cycle that accepts it, and it wasn't seen with a breaker of 21, 30 or 100 ms, or at 60 Hz.

An ordinary black start gives a wrong `look` too, for one cycle. Give B a 100 ms breaker, and the orders `00:00,B,start` and `00:00:11.26,B,look`, with `--seed 4`. Both machines are at 50 Hz, but it shows -1.090 Hz, and +0.003 Hz a cycle later. Of 500 seeds, 151 had a cycle that was more than 0.2 Hz out.

### Bug: demand that comes after the supply is lost isn't always logged as shed
machines.csv:

    name,kw,volts,hertz,breaker_ms,fails_at
    A,100,400,50,100,00:10

demand.csv:

    time,kw
    00:00,20
    00:02,0
    00:20,0
    00:21,50
    01:00,50

orders.csv:

    time,machine,order
    00:00,A,stop
    00:05,A,start
    00:05:20,A,close

Run `instep machines.csv demand.csv --orders orders.csv`.

**The right answer** has a `shed` line at 00:20. A is on the supply from 00:05:20, and trips at 00:10 with no demand. NOTES.md says of that case, "Demand that comes later is logged as shed."

**What it did.** The log ends at 00:10:00.100, and the summary has `blackouts  0`. No line tells of the 40 minutes without power, though the summary's unserved energy is right. The only `shed` line is at 00:00, for demand that ended at 00:02. With 0 kW in the first row, `shed` is logged at 00:20:00.020.

Without any orders, demand that ends after a blackout and later comes back gets no new line either.

### For the owner to decide
1. **Should a note be able to hide a row?** If two neighboring rows have a ditto mark (`"`) as their note, CSV makes the second row part of the first one's note. In an orders file, that dropped a `stop` without a word. It's valid CSV, and a spreadsheet wouldn't write it that way, but a person might.
2. **Should `--orders` given twice be refused?** Only the last file is used, so a drill that's kept in two files loses the first without a word.

Two small things:
- A `close` in the cycle that first reads the last machine's breaker open is refused because "another machine has claimed it". That machine is leaving. To see it, move the first bug's `close` to 00:02:03.08.
- The missed crossing in the last review's bug can hold up the controller too, but rarely. With a 480 ms breaker for B, and a flat 35.402 kW that rises to 150 kW from 00:10 to 00:11, two orders were withdrawn and B joined 50 s late. In a sweep of 29,325 such days, two had a withdrawal, and none shed load for it.

### What was tried, and held
- Whether things finish, on 8,000 generated days of 30 minutes to over two hours, at 50 and 60 Hz and 120 to 11,000 V, with 2 to 7 machines within 8% of nominal. None was retired as unmatchable, and no day without orders or a failure shed any load. The slowest unloading took 187 s, the slowest sharing 387 s, and on days without orders, the slowest joining 115 s.
- On the same days, the summary's counts matched the log's lines, and its demanded energy was within 0.2 kWh of the rows'.
- 5,000 drills by a script that follows README.md: `look`, nudge to a fast slip, `close`, follow the advised time, and `stop` the other machine. `look` was right each time, and 4,949 handed over with nothing shed. The other 51 were the script's own mistakes, such as a nudge past the stop.
- Stations of 8 to 100 like machines that shut down, and are then needed again within one minute's rise. Nothing was shed.
- 125 odd files and command lines: lines above the header, other separators, encodings and line ends, a file pasted twice, ways of writing numbers, and names like `NA` and `#1`. No misspelled column got through.
