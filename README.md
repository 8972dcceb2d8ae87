# Engine Jobs Before Port

This command tells shore engineers at which port each of their ships' pumps and injectors should be overhauled. It fetches hour counter readings and voyage plans from a fleet server, and parts and their swaps from a maintenance server. From those it works out how long each part has run, and when it will reach its hour or calendar limit. It then lists the overhaul under the last suitable port call that has room, and flags any job that has none. It changes nothing on either server.

## Running it

The demo serves a made-up fleet on this machine, and runs the program against it. It needs Python 3.

    stet build
    python3 demo/demo.py tmp/main

It printed this at midnight on 8 January 2027:

    Forecast at 2027-01-08 00:00. Times are UTC, and hours are the highest possible.

    FLAGGED: no suitable port before the limit
      Serial  Kind       Hours   Limit  Due                       Engine    Last reading      Next suitable port
      IN-202  injector  1870.1  1880.0  2027-01-09 15:59 (hours)  Alba/aux  2027-01-03 00:00  Rotterdam, 2027-01-12 00:00 to 2027-01-14 00:00

    Alba at Rotterdam, 2027-01-12 00:00 to 2027-01-14 00:00
      Serial  Kind       Hours   Limit  Due                       Engine     Last reading
      IN-201  injector  3648.1  4000.0  2027-01-25 16:00 (hours)  Alba/main  2027-01-06 00:00

    Alba at Algeciras, 2027-01-20 00:00 to 2027-01-21 00:00
      Serial  Kind   Hours   Limit  Due                       Engine     Last reading
      FP-101  pump  3648.1  4000.0  2027-01-25 16:00 (hours)  Alba/main  2027-01-06 00:00

    Due after the voyage plan
      Serial  Kind  Hours   Limit  Due                       Engine    Last reading
      FP-102  pump  720.1  4000.0  2027-07-25 05:19 (hours)  Alba/aux  2027-01-03 00:00

    In storage
      Serial  Kind   Hours   Limit  Due
      FP-103  pump  1750.0  4000.0  not while idle

Every date and time follows the clock, because the demo dates its records from the start of the current hour. The hours of the four fitted parts also grow by up to one as that hour passes. The limits, the hours of FP-103 and each part's heading are always the same.

"Hours" are the most that a part can have run since its last overhaul. The engine is taken to have run nonstop since its last reading, so a fresh reading can win back time. Here IN-202 will reach its limit before the ship reaches a port, so it's flagged and the exit code is 1.

For a real fleet, set `FLEET_URL` and `MAINTENANCE_URL` to the two servers' addresses, and run `tmp/main`. If a server needs a bearer token, set `FLEET_TOKEN` or `MAINTENANCE_TOKEN` too. A token needs an https address, unless the server is on the same machine.

There are two options, which the demo also takes:
- `--ship NAME` prints only what concerns that ship.
- `--margin DAYS` says how long after the end of a voyage plan a job may fall due and still be given a port. It's 30 by default.

| Exit code | Meaning |
|-|-|
| 0 | Nothing in the report is flagged. |
| 1 | A job has no port or no room before its limit, a part can't be forecast, or a part's hours are in doubt. |
| 2 | A setting or an option is wrong, an option is given twice, or the fleet has no such ship. There's no report. |
| 3 | A server couldn't be read, or sent something invalid. There's no report. |
| 4 | The report couldn't be written. |
| 102 | Memory ran out, as when a server announces an answer that's too large to hold. There's no report. |

## What's proved and what's only tested

The proofs start from the records as they've been read from the servers, and end at which rows the report has. They don't rule out a crash. They take the swaps, overhauls and voyage plans to be true, and the readings that are used not to miss any running. **A wrong record can make a part's hours too low and its job too late, with or without a flag.** The later sections say how.

These are proved:
- **No part goes missing.** Each listed part is in the fleet's forecast once, and has its row under the right heading. It's flagged as one that can't be forecast just when NOTES.md says so, as is a serial that isn't listed. It's only shown in storage, or left out as scrapped, if it was never fitted or a record says that it came out of its last engine.
- **A part is never too young, if the readings that are used are right.** That holds in all its engines, however their counters were replaced.
- **A part is no older than it could be.** It never has more hours than it has spent fitted since its overhaul. If the readings are sound, it really could have run for as long as is shown. Readings are sound if no counter goes back or gains on the clock, and no two of an engine's counters are in use at once.
- **A counter in doubt names just the parts that it affects,** in one row, and the exit code is then 1. Sound readings never put a counter in doubt.
- **A part is due at the first limit that it reaches,** to within a second and never later, going by its hours, its ship's voyage plan and its calendar date.
- **A job is only listed under a call where it can start before either limit.** It's flagged as having no port just when there's no such call, unless it's due beyond the margin or never.
- **A job is only moved if no later call that could take it in time has room,** and only flagged for room if no such call has any. A late job is never the reason. Room is held for a flagged job at the first suitable call that has enough left, and it's told `none planned` just when no call is suitable.
- **No call is given more work than it offers,** and each call with a limit has a row with the right totals until its departure. A plan is refused if such a call shares any time with another at its port. Workshop hours change no part's hours or due time, and a ship without them has no job moved or flagged for room.
- **The order of the readings, swaps and parts makes no difference** to any part's hours, due time, port or flag, if the serials are distinct. Nor do duplicate readings and swaps, or readings from the future.
- **A ship's report has just the rows that "One ship's report" lists,** with the same cells and headings as in the fleet's. So each job is in just one ship's report, and a fitted part whose hours are in doubt flags its own ship. A name is refused just when the fleet has no such ship.
- **What's printed is the report for the records that were fetched.** Nothing of it is printed unless both servers were read. The exit code is then 1 if something in it is flagged, and 0 if not.

These are only tested:
- Calling the servers, reading their answers and the options, and choosing among the exit codes 2 to 4 are only tested. That includes accepting a valid voyage plan, and refusing a serial that's listed twice or a copy of a call that takes no time.
- So is adding months to a date, which gives the calendar date.
- So is which job gets a call that several want, by comparing small, crowded fleets with a slow model. Another test orders the hours that are wanted, and finds nothing moved or flagged for room.
- So are the text of each row and heading, the order of the rows, the columns, rounding the hours up and the layout. Tests also find the report the same to the letter however the servers order their lists, and compare a ship's report with cutting up the fleet's.
- So are the reason that's given for a part that can't be forecast, and what goes under "Records to check", including which parts were aged in an engine that the fleet doesn't list.

As a check on the claims themselves, generated fleets are played out hour by hour, with replaced counters, overhauls, bad swaps and wrong readings. Each part's age, due time, port and printed row are compared with what happened. "What's proved and tested of wrong readings", below, has the finer points.

## The rules for readings

An engine's readings are put in order of time, and then go through five steps. What they find is listed under "Records to check", which raises no flag.

### 1. A reading from the future is set aside

It counts for nothing until its time has come.

### 2. A replaced counter's repeats are set aside

A reading is a repeat if it only gives its counter's previous value again, and was taken after a newer counter's first reading on that engine. The later steps don't see it. Each counter's first repeat is listed, as `counter A read 1000.0 at TIME, after it was replaced`. The rule has these limits:

- **The newer counter is the one that was first read later, or in a tie, the one that was read last.** So a stopped counter that was never read before its replacement can pass for the newer. If A reads 1000 at hours 0, 150 and 300, and B reads 0 at hour 0 and 200 at hour 200, a part with 300 hours gets 150, and nothing is listed. An earlier reading of A puts that right.
- **Any other value is used,** such as a slip, or a stopped counter's final value when it's first reported after the replacement. Two such values in a row overrule the new counter for the time between them.

### 3. A reading that's too low or too high is set aside

A reading is compared with the last one used, if that's from the same counter.

**A lower reading** is set aside as mistyped if the engine's next reading is from that counter too, is at least the last one used, and gains more hours on the low one than have passed between them. Hours, due times and ports are then as if it had never been sent, except as steps 4 and 5 say. Any other low reading is taken for a new counter. It's listed either way.

**A reading that gains more than an hour on the clock** is set aside and listed. If it would have fitted the reading before the last one used, then the last may be the wrong one, as when an old value is sent again. So it takes the last one along, and both are listed. If it doesn't, it may put its counter in doubt, as "Hours in doubt" describes.

These rules have limits too:

- **They don't cover a counter's first reading, or two low ones in a row.** Those can cost the good readings after them, and two in a row can make a part too young.
- **A counter's last reading isn't checked if the new counter was read first.** Say that A reads 1000 at hours 0, 100 and 200, B reads 0 at hour 499, and A reads 1500 at hour 500. The 1500 is used, so a part with 500 hours gets 300, and nothing is flagged or listed. Reading both counters at the same time rules that out.
- **A wrong value that fits the clock is used.** That can make a part too young, and so can a counter that rounds, is replaced without a new name or is put back.

### 4. A repeat that a slip hides is set aside too

If a replaced counter reads 1000, 100 and 1000, the 100 is set aside as too low, and the second 1000 is then a repeat.

But if that counter also has a reading that gains on the clock, the low one can still change the hours. Say that B measures 300 hours while the replaced A reads 1010, then 1050 ten hours later, and 1050 again 190 hours after that. The part gets its 300 hours. A mistyped 105 before the second 1050 gets that one used, and the part then has 140.

### 5. The readings that are left measure the running

Between two successive readings from one counter, the engine ran for as long as the counter gained. Everywhere else it counts as running nonstop: before its first reading, after its last, and from one counter to another. If a swap falls between readings, each part gets the higher possible age.

A correction is a second value with the same time, and nothing says which of the two is right. So if the counter has several values at both times, the engine may have run the largest gain from any value at the first to any at the second, even those that were set aside as too low or too high. A pair that gains more than an hour on the clock is ignored, and no more is counted than the time between. This changes nothing that's set aside or listed, and it has two limits:

- **Both times need several values.** With 1200 and its correction 1000 at hour 0, and just a rounded 1301 at hour 300, the 1000 is set aside and listed, and a part with 300 hours gets 101.
- **A wrong value that fits the clock still counts,** so the hours can be too high. Removing the wrong values from the fleet server cures both.

### Hours in doubt

Two wrong readings in a row, as when a ship sends its last value again and again, can get the true one after them set aside. A part may then be shown too young. The records can't say which readings are wrong, so the report flags the doubt:

    FLAGGED: hours in doubt
      Engine     Counter  Reading                     Parts
      Alba/main  A        1500.0 at 2027-01-07 19:00  W, X

A counter is in doubt when its latest reading is set aside for gaining on the clock, and didn't take the one before it along. Of two values for one moment, the lower is the latest. Replacing the counter doesn't end the doubt. If its next reading has a later time and is taken for a new counter, the doubt stays too, whatever follows. A counter has one row, for its last reading in doubt.

A part is named if, since its overhaul, it spent some time in that engine between that counter's first reading and the one in doubt. It may now be in another engine or in storage. It keeps its own row, with the same hours, due time and port, but don't rely on those until the flag is cleared. A part that can't be forecast isn't named, and a counter that affects no part has no row.

**To clear the flag,** check that counter's readings with the ship, and correct all the wrong ones together on the fleet server. It's enough to send the right value with the same time, unless that time has two different wrong values, which have to be removed. The doubt ends when a corrected or later reading of that counter is used, but after a guessed replacement only corrections end it.

A doubt can also end while the hours are still wrong. In these examples, the counter has read 1000 at hours 0, 100 and 200, and 1500 at hour 500.

- **A later reading can fit the wrong ones.** A reading of 1550 at hour 800 is used and ends the doubt. The wrong ones are still used too, so a part that was removed at hour 150 is still shown with no hours.
- **A later reading can take the last one used along.** A reading of 1501 at hour 600 is set aside with the 1000 at hour 200, and that ends the doubt. A part that's there throughout keeps its hours, but one that was removed at hour 100 still has none.
- **A reading that goes back can end it,** if it has the same time as the one in doubt, or another counter was read between them. After a mistyped 160 at hour 600, sending just 1600 for that hour clears the flag too, and a part still has 600 hours of its 800 at hour 800.

### What's proved and tested of wrong readings

These are proved:
- **A replaced counter that stands still is never taken for an idle engine,** after a newer counter's first reading. Among sound readings, its repeats change no hours or flag, if no two counters were first read at once.
- **Counting corrections never gives a part fewer hours** than the readings that are used would alone.
- **Whatever follows a guessed replacement, the counter stays in doubt** up to that reading or a later one.
- **Among sound readings, a low one between two from its own counter is always set aside,** if it meets the rule in step 3.
- **A reading that's set aside by itself as too low or too high is as if it had never been sent,** for every part's hours, due time, port and flag. The proof leaves out these cases:
  - The reading just before it went back, or step 5 counts it as one of several values.
  - It's high, and is its counter's latest or comes just before a reading that's taken for a new counter. Then only the flag can differ. But nothing is proved of a latest reading if its counter and another were first read at the same moment.
  - Its counter is read after being replaced, and has no later reading from while it was in use. That never leaves out a low reading from before the replacement, unless the two counters were first read at the same moment.

These are only tested:
- One wrong reading of any value, between two good ones, takes no more than an hour from a part that's fitted from the first of those to the second. If a high one takes the one before it along, the hours can be higher than if just one of the two had been sent.
- However many of a counter's readings are wrong, a part that's fitted from its first to its latest is named, or loses no more than an hour. That's if the latest is true and the first isn't too high. Sending the right values clears the flag, if no moment has two wrong ones.
- A part keeps its hours while replaced counters are still reported, even with one mistyped reading between two reports. If that one is compared with the report before it, it's as if it had never been sent.
- Once every reading of a counter has been corrected, a part that's fitted from any one to another loses no more than an hour, if no moment has two wrong values.
- A counter that shows whole hours loses less than one, even if it then goes back.

## Ports and workshop hours

A call is **suitable** if it services that kind of part and lasts long enough for the work. A job's **choices** are its suitable calls where work can start before its limit, full or not. A job with no choices goes under "FLAGGED: no suitable port before the limit". But one that's due more than the margin after the voyage plan ends is listed apart and isn't flagged, since its last port may not be planned yet.

A call may give `workshop_hours`, the total work that it can still take. Without it, there's no limit. For a call that's under way, the figure is used as sent. All of a ship's engines and kinds share a call's hours, and ships never share. A call **has room** if the job's whole `work_hours` fit in what's left.

1. The jobs with the fewest choices go first, then the soonest due, then by serial. Each is **booked** at its last choice that has room. If none has, it goes under "FLAGGED: no room before the limit".
2. Then the jobs with no port or no room go soonest due first, and then by serial. Room is **held** for each at its first suitable call that still has some.

Jobs that are due after the voyage plan, parts in storage and parts that can't be forecast take no room, and don't count as wanted. A part whose hours are in doubt is booked like any other.

    Workshop hours
      Ship  Call                                        Offered  Booked  Held  Free  Wanted
      Alba  Vigo, 2027-01-11 04:00 to 2027-01-12 04:00    16.00    8.00  0.00  8.00    0.00
      Alba  Cork, 2027-01-15 08:00 to 2027-01-16 08:00    16.00   16.00  0.00  0.00   24.00

- **"Wanted"** is the work of all the jobs whose last choice the call is, so it shows how much to order for nothing to move.
- **"Moved from"** gives the last choice of a job that was brought forward. A port's section only has that column if it has such a job.
- **"Next suitable port"** is where room is held for a flagged job, which has no row under that call. Failing that it's `none with room`, or `none planned` if no call is suitable.

The rule may flag a job that another arrangement would fit. Say that Vigo offers 12 hours and then Cork 8, and that jobs of 4, 8 and 8 hours fall due in that order after Cork. The first is booked at Cork and the second at Vigo. That leaves 4 hours at each, and a job is never split, so the third is flagged. With the second at Cork, the other two would have fitted at Vigo.

## One ship's report

With `--ship NAME`, the first line begins `Forecast for NAME at`, and the exit code is 1 only if this report has a flag. Parts move between ships, so the whole fleet's records are still read. If any can't be, the exit code is 3, whatever the name.

The report keeps these rows of the fleet's, in the same order:

- It has the parts that are now fitted to the ship's engines. Parts in storage are in no ship's report.
- It has a part that can't be forecast if any of its swaps names the ship, since it may be aboard.
- It has the rows for the ship's calls and engines under "Workshop hours", "FLAGGED: hours in doubt" and "Records to check".
- It has another ship's counter in doubt if that names a part that's now aboard. That flags this ship too, and the row still names all its parts.
- It has an engine that the fleet doesn't list, under "Records to check", if a part that's now aboard was aged in it.

## What the servers send

Each `GET` returns one JSON object, with its list in any order. Times are RFC 3339, and hours have at most two decimal places. A field marked `?` may be left out or null, and unknown fields are ignored.

| Server | Path | Body |
|-|-|-|
| Fleet | `/ships` | `{ships: [{name, engines: [{name, hours_per_day_at_sea?, hours_per_day_in_port?}]}]}` |
| Fleet | `/ships/SHIP/engines/ENGINE/readings` | `{readings: [{at, counter, hours}]}` |
| Fleet | `/ships/SHIP/voyage` | `{calls: [{port, arrives, departs, services: [KIND], workshop_hours?}]}` |
| Maintenance | `/parts` | `{parts: [{serial, kind, overhauled, work_hours, hour_limit?, month_limit?}]}` |
| Maintenance | `/swaps` | `{swaps: [{at, ship, engine, removed?, fitted?}]}` |

- An engine's planned hours per day are 24 unless they're given.
- A reading's `at` is when it was taken, and `counter` is a text that names the counter. A replacement needs a new name, and so does a counter that's put back. Read the old and new counters at the same time, or the gap between them counts as nonstop running.
- `workshop_hours` is zero or more. A call that has it can't be a copy of another of that ship's at the same port, or overlap one. Calls overlap if each arrives before the other departs.
- `overhauled` is when the part was last overhauled, or was new. A part needs at least one limit. A month limit goes by the date in UTC.
- `removed` and `fitted` are serials, and a swap needs at least one. A part that isn't fitted is in storage.

A server has 30 seconds for a whole answer, so one that's still arriving then has timed out. A request that times out or finds the server unavailable is tried up to three times in all, or fewer if the server asks for a long wait or keeps failing.

### Mistakes that can go unnoticed

Names, serials and kinds are compared exactly. Each of these mistakes can leave the exit code at 0:

- **A misspelled serial is taken for a scrapped part.** If a fitting and its removal both say `p1`, then P1 loses those hours, and `p1` is nowhere in the report.
- **A misspelled ship hides a part from that ship's report.** A part that's fitted to `ALBA/main` is flagged in the fleet's report, but `--ship Alba` doesn't show it.
- **A misspelled optional field is ignored.** With `hours_limit` in place of `hour_limit`, a part goes by its month limit alone. The only sign is a `-` under "Limit".
- **A missing fitting puts a running part in storage.** It gains no hours there, and isn't flagged even if it's past its calendar limit.
- **The planned hours per day are never compared with the counter.** If they're too low, jobs fall due too late.

## Speed

A script runs the built program on 100 ships with 20,000 parts and ten years of daily readings. That takes about 5 seconds and 300 MB, even with 1,200 counters in doubt. Sharing 20,000 jobs among 5,900 crowded calls takes about a second, and 100,000 each of repeats, values for one moment and calls at one port take a few.

Very dense readings are slow if parts have been in many engines. Each part of that fleet has been in ten since its overhaul. With a reading every four hours it took 15 seconds, and with hourly ones it took two minutes and 3 GB.

## Working on the program

`stet prove --thorough` proves the claims, and `stet test --thorough --scripts` runs the tests. NOTES.md has the rules that must always hold, and the smaller ones that this page leaves out.

Start reading at `make` in src/forecast.stet. `rebuild` in src/counters.stet takes the readings through their five steps, `share_out` in src/workshops.stet books the jobs, and `sections` in src/report.stet builds the report. The main promises are in src/forecast_promises.stet and src/one_ship.stet. Their terms are in src/swaps.stet and the files whose names end in `_rules.stet`, and the lemmas are in src/proofs/.
