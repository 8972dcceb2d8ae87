# Engine Jobs Before Port

A command for shore engineers. It rebuilds the running hours of each serial-numbered part from counter readings and swap records, forecasts when the part reaches its hour or calendar limit, and lists the overhaul under the last suitable port call that has room. A job with no such call is flagged.

## Running it

    stet build
    python3 demo/demo.py tmp/main    # a made-up fleet, served locally

For real servers, set `FLEET_URL` and `MAINTENANCE_URL`, and run `tmp/main`. If `FLEET_TOKEN` or `MAINTENANCE_TOKEN` is set, it's sent to that server as a bearer token. The program only reads. Part of the demo's report:

    Alba at Algeciras, 2027-01-19 15:00 to 2027-01-20 15:00
      Serial  Kind   Hours   Limit  Due                       Engine     Last reading
      FP-101  pump  3648.3  4000.0  2027-01-25 07:00 (hours)  Alba/main  2027-01-05 15:00

- **Hours** are the highest possible since the last overhaul. Where no counter says otherwise, as after the last reading, the engine is taken to have run nonstop, so a fresh reading can win back time.
- **A reading that's lower than the last one used** from its counter is set aside as mistyped if the engine's next reading is from that counter too, isn't in the future, is at least the last one used, and gains more hours on the low one than have passed between them. Hours, due times and ports are then as if it had never been sent. Any other low reading is taken for a new counter. Either way it's listed under "Records to check", and raises no flag. The rule doesn't cover a counter's first reading, or two low ones in a row, so those can still cost the good readings after them, and two in a row can make a part too young. See "Hours in doubt" below.
- **A reading that gains more than an hour on the clock** is set aside. If it would have fitted the reading before the last one used, then the last may be the wrong one, as when an old value is sent again. So that's set aside too, and both are listed under "Records to check". Until the next reading, the engine counts as running nonstop since the one before them.
- **A suitable call** services that kind of part, lasts long enough for the work, and lets it start before the limit.
- **A job that's due more than 30 days after the voyage plan ends** is listed apart, since its last port may not be planned yet. `--margin DAYS` changes the 30.

| Exit code | Meaning |
|-|-|
| 0 | Nothing in the report is flagged |
| 1 | A job has no port or no room before its limit, a part can't be forecast, or a part's hours are in doubt. The demo ends this way |
| 2 | A setting or an option is wrong, an option is given twice, or the fleet has no such ship. There's no report |
| 3 | A server couldn't be read, or sent something invalid. There's no report |
| 4 | The report couldn't be written |
| 102 | Memory ran out, as when a server announces an answer that's too large to hold. There's no report |

## One ship's report

`--ship NAME` prints what concerns that ship, under a first line that begins `Forecast for NAME at`. It works with `--margin`, and the exit code is 1 only if this report has a flag.

    python3 demo/demo.py tmp/main --ship Alba

The rows are the fleet's, with the same cells, headings and order. These stay:

- **The parts that are now fitted to its engines,** so each job is in just one ship's report. Parts in storage are in none.
- **A part that can't be forecast,** if any of its swaps names the ship, since it may be aboard.
- **The rows for its calls and engines,** under "Workshop hours", "FLAGGED: hours in doubt" and "Records to check".
- **Another ship's counter in doubt, if it names a part that's now aboard.** That flags this ship too, and the row still names all its parts. An engine that the fleet doesn't list also stays under "Records to check", if a part that's now aboard was aged in it.

The name is compared exactly. Parts move between ships, so the whole fleet's records are still read. If any can't be, the exit code is 3, whatever the name.

## Workshop hours

A call may give `workshop_hours`, the total work that it can still take. Without it, there's no limit. For a call that's under way, the figure is used as sent. All of a ship's engines and kinds share a call's hours, and ships never share.

A job's **choices** are its suitable calls where work can start before its limit, full or not. A call **has room** if the job's whole `work_hours` fit in what's left.

1. The jobs with the fewest choices go first, then the soonest due, then by serial. Each is **booked** at its last choice that has room. If none has, it goes under "FLAGGED: no room before the limit".
2. Then all the flagged jobs, including those with no choices, go soonest due first and then by serial. Room is **held** for each at its first suitable call that still has some, so a late job never displaces one on time.

Jobs that are due after the voyage plan, parts in storage and parts that can't be forecast take no room. A part whose hours are in doubt is booked like any other.

    Workshop hours
      Ship  Call                                        Offered  Booked  Held  Free  Wanted
      Alba  Vigo, 2027-01-11 04:00 to 2027-01-12 04:00    16.00    8.00  0.00  8.00    0.00
      Alba  Cork, 2027-01-15 08:00 to 2027-01-16 08:00    16.00   16.00  0.00  0.00   24.00

- **Each call with a limit has a row** until its departure. "Wanted" is the work of all the jobs whose last choice it is, so it shows how much to order for nothing to move.
- **"Moved from"** gives the last choice of a job that was brought forward. A port's section only has that column if it has such a job.
- **"Next suitable port"** is where room is held for a flagged job, which has no row under that call. Failing that it's `none with room`, or `none planned` if no call is suitable.
- **The rule may flag a job that another arrangement would fit.** Say that Vigo offers 12 hours and then Cork 8, and that jobs of 4, 8 and 8 hours fall due in that order after Cork. The first is booked at Cork and the second at Vigo. That leaves 4 hours at each, and a job is never split, so the third is flagged. With the second at Cork, the other two would have fitted at Vigo.

## A replaced counter that's still reported

A reading is set aside if it only repeats its counter's previous value, and was taken after a newer counter's first reading on that engine. The other rules for readings then don't see it. Each counter's first such reading is listed under "Records to check", as `counter A read 1000.0 at TIME, after it was replaced`, and raises no flag. The rule has limits:

- **The newer counter is the one that was first read later, or in a tie, the one that was read last.** So a stopped counter that was never read before its replacement can pass for the newer. If A reads 1000 at hours 0, 150 and 300, and B reads 0 at hour 0 and 200 at hour 200, a part with 300 hours gets 150, and nothing is listed. An earlier reading of A puts that right.
- **Any other value is used,** such as a stopped counter's final one when it's first reported late, or a slip. Between that and the new counter's readings, the engine counts as running nonstop. But two such values in a row still overrule the new counter for the time between them.
- **A repeat that a slip hides is set aside too,** as when a replaced counter reads 1000, 100 and 1000. But if that counter also has a reading that gains on the clock, the low one can still change the hours.

## Corrected readings

A correction is a second value with the same time, and nothing says which of the two is right. So where two successive readings that are used come from one counter, and it has several values at both their times, a part gets the higher possible age. The engine may have run the largest gain from any value at the first time to any at the second, even those that are set aside as too low or too high. A pair that gains more than an hour on the clock is ignored, and no more is counted than the time between. This never lowers a part's hours, and doesn't change what's set aside or listed. It has limits too:

- **Both times need several values.** With 1200 and its correction 1000 at hour 0, and just a rounded 1301 at hour 300, the 1000 is set aside and listed, and a part with 300 hours gets 101.
- **A wrong value that fits the clock still counts,** so the hours can be too high. Removing the wrong values from the fleet server cures both.

## Hours in doubt

Two wrong readings in a row, as when a ship sends its last value again and again, can get the true one after them set aside. A part may then be shown too young. The records can't say which readings are wrong, so the report doesn't guess, and flags the doubt:

    FLAGGED: hours in doubt
      Engine     Counter  Reading                     Parts
      Alba/main  A        1500.0 at 2027-01-07 19:00  W, X

- **A counter is in doubt** when its latest reading is set aside for gaining on the clock, and didn't take the one before it along. Readings from the future don't count, and of two values for one moment, the lower is the latest.
- **A guess that the counter was replaced doesn't end the doubt.** If its next reading has a later time and is taken for a new counter, the doubt stays, with the same row, whatever follows. A counter keeps one row, for its last reading in doubt.
- **A part is named** if, since its overhaul, it spent some time in that engine between that counter's first reading and the one in doubt. It may now be in another engine or in storage. A part that can't be forecast isn't named, and a counter that affects no part has no row.
- **Each part keeps its own row,** with the same hours, due time and port. Don't rely on those until the flag is cleared.
- **To clear the flag,** check that counter's readings with the ship, and correct the wrong ones on the fleet server. It's enough to send the right value with the same time, unless that time has two different wrong values, which have to be removed. The doubt ends when a corrected or later reading of that counter is used, but after a guessed replacement only corrections end it. Replacing the counter doesn't end it.
- **A reading that goes back can still end a doubt,** if it has the same time as the one in doubt, or another counter was read between them. With 1000 at hours 0, 100 and 200, 1500 at hour 500 and 160 at hour 600, sending just 1600 for hour 600 clears the flag, and a part still has 600 hours of its 800 at hour 800. So correct all the wrong readings together.
- **Wrong readings that a later one fits aren't flagged.** With 1000 at hours 0, 100 and 200, and 1500 at hour 500, a reading of 1550 at hour 800 is used and ends the doubt. The wrong ones are still used too, so a part that was removed at hour 150 is still shown with no hours.
- **Nor are they if a later reading takes the last one used along.** After those same four readings, 1501 at hour 600 is set aside with the 1000 at hour 200. That ends the doubt, though no later reading is used. A part that's there throughout keeps its hours, but one that was removed at hour 100 still has none.
- **A counter's last reading isn't checked if the new counter was read first.** Say that A reads 1000 at hours 0, 100 and 200, B reads 0 at hour 499, and A reads 1500 at hour 500. The 1500 is used, so a part with 500 hours gets 300, and nothing is flagged or listed. Reading both counters at the same time rules that out.

## What the servers send

Each `GET` returns one JSON object, with its list in any order. Times are RFC 3339, and hours have at most two decimal places. A field marked `?` may be left out or null, and unknown fields are ignored.

| Server | Path | Body |
|-|-|-|
| Fleet | `/ships` | `{ships: [{name, engines: [{name, hours_per_day_at_sea?, hours_per_day_in_port?}]}]}` |
| Fleet | `/ships/SHIP/engines/ENGINE/readings` | `{readings: [{at, counter, hours}]}` |
| Fleet | `/ships/SHIP/voyage` | `{calls: [{port, arrives, departs, services: [KIND], workshop_hours?}]}` |
| Maintenance | `/parts` | `{parts: [{serial, kind, overhauled, work_hours, hour_limit?, month_limit?}]}` |
| Maintenance | `/swaps` | `{swaps: [{at, ship, engine, removed?, fitted?}]}` |

- An engine's planned hours per day are 24 unless they're given.
- A reading's `at` is when it was taken, and `counter` is a text that names the counter. A replacement needs a new name, and so does a counter that's put back. Read both counters at the same time, or the gap between them counts as nonstop running.
- `workshop_hours` is zero or more. A call that has it can't be a copy of another of that ship's at the same port, or overlap one. Calls overlap if each arrives before the other departs.
- `overhauled` is when the part was last overhauled, or was new. It needs at least one limit. A month limit goes by the date in UTC.
- `removed` and `fitted` are serials, and a swap needs at least one. A part that isn't fitted is in storage.

## What's proved and what's tested

The proofs start from the records as they've been read from the two servers, and end at which rows the report has. They don't rule out a crash.

They take the swaps, overhauls and voyage plans to be true, and the readings that are used not to miss any running. **A wrong reading that isn't set aside can make a part's hours too low, with or without a flag.** So can a counter that rounds, is replaced without a new name or is put back. Due times and ports go by those hours, so the job may then be listed too late.

Proved of any report:
- **What's printed** is the report of the forecast for the records that were fetched, cut down to one ship if that's asked for. Nothing of it is printed unless both servers were read. Once it's printed, the exit code is 1 if something in it is flagged, and 0 if not.
- **Every row of a ship's report is in the fleet's,** with the same cells and under the same heading. A name is refused just when the fleet has no such ship.
- **A ship's report has just the rows that "One ship's report" lists.** So each job is in just one, and a fitted part whose hours are in doubt always flags its own ship. Finding which parts were aged in an engine that the fleet doesn't list is only tested.

Proved of the fleet's report:
- **No part goes missing.** Each listed part is in the forecast once, as a job, in storage or flagged, and has a row under the right heading. It can't be forecast just when its records meet one of the conditions in NOTES.md. An unlisted serial is flagged just when it hasn't come out of its last engine or has a swap in the future. No part is shown in storage, or left out as scrapped, unless it was never fitted or a record says that it came out of the engine that it last went into.
- **A part is never too young, if the readings that are used are right.** Its hours are at least what it really ran since its overhaul, in all its engines, whenever they ran and however their counters were replaced.
- **It gains hours only while fitted.** They're never more than the time that it has spent in engines since its overhaul.
- **Its hours are no higher than sound readings allow.** It really could have run that long. An engine's readings are sound if no counter goes back or gains on the clock, and no two counters are in use at once. With other readings, the hours follow the rules above, and may be too high.
- **A replaced counter that stands still is never taken for an idle engine,** after a newer counter's first reading. Among sound readings, repeating its last value there changes no hours or flag, if no two counters were first read at once.
- **The rule for corrected readings never gives a part fewer hours** than the readings that are used would alone.
- **Just the parts that a counter in doubt affects are named,** under that counter, and the exit code is then 1. Each counter that affects a part has one row, and the section has no other. An engine whose readings are sound never has one. Whatever follows a guessed replacement, the counter stays in doubt up to that reading or a later one. A part that's named may have run for longer than is shown.
- **A part is due at the first limit that it reaches,** to within a second and never later, going by its hours, its ship's voyage plan and its calendar date.
- **A job is only listed under a call where it can start before either limit.** It's flagged as having no port just when there's no such call. The exception is a job that's due beyond the margin, or never, which is always listed apart and takes no room.
- **A job is only moved if no later choice has room for it,** and only flagged for room if no choice has. That goes by the booked work alone, so a late job is never the reason. Which job gets a call that several want is only tested.
- **No call is given more work than it offers,** booked and held together. Nor is a plan accepted if a call with a limit shares any time with another at its port. Accepting the other plans, and refusing a call that takes no time, are only tested.
- **Room is held at a suitable call,** and no earlier one has enough left. A flagged job goes without only if none has, and it's told `none planned` just when no call is suitable.
- **Each call with a limit has its row** until its departure, with the totals of the jobs that are booked, held and wanted there. Limits change no part's hours or due time. On a ship with none, no job is moved or told that there's no room.
- **The order of the readings, swaps and parts makes no difference** to any part's hours, due time, port or flag. Nor do repeated readings and swaps, or readings from the future. That takes the serials to be distinct, and refusing a list that repeats one is only tested.
- **A reading that's set aside by itself is as if it had never been sent,** for every part's hours, due time, port and flag. Among sound readings, a low one between two from its own counter is always set aside, if it meets the rule under "Running it". But:
  - A high reading that's its counter's latest still puts that counter in doubt. One that's just before a reading that's taken for a new counter can change the flag too.
  - A value still counts where "Corrected readings" says so.
  - A counter that's read after it was replaced isn't covered, since a wrong value can decide which of its readings are repeats.
  - If a high reading takes the one before it along, neither is covered. The hours can be higher than if just one of the two had been sent.
  - A reading isn't covered if the one just before it went back.
  - Nor is a counter's latest reading, if that counter and another were first read at the same moment.

Only tested:
- Adding months to a date, which gives the calendar date above.
- The text of each row and heading, including the list of serials in doubt and a call's free hours, the order of the rows, rounding the hours up, and laying out the tables.
- That one wrong reading of any value, between two good ones, takes no more than an hour from a part that's fitted from the first of those to the second.
- That however many of a counter's readings are wrong, a part that's fitted from its first to its latest is named, or loses no more than an hour. That's if the latest is true and the first isn't too high. Also that sending the right values clears the flag, if no moment has two wrong ones.
- That a part keeps its hours while replaced counters are still reported, even with one mistyped reading between two reports. If that one is compared with the report before it, it's as if it had never been sent.
- That once every reading has been corrected, a part that's fitted from any one to another loses no more than an hour. That's for one counter, if no moment has two wrong values.
- That a counter which shows whole hours loses less than one, even if it then goes back.
- The order in which jobs are booked and room is held. The report for small, crowded fleets is compared with a slow model of the rule.
- That ordering the hours that are wanted leaves nothing moved or flagged for room.
- The reason that's given for a part that can't be forecast, and what the fleet's report lists under "Records to check".
- That a ship's report has the fleet's columns and order, its first line, and reading the options. For small fleets with moved parts and bad records, it's compared with cutting up the fleet's printed report.
- That the report is the same to the letter, however the servers order their lists, including ships and calls.
- The calls to the servers, reading their answers, their failures, and which of the exit codes 2 to 4 is given.
- Speed. A script runs the built program on 100 ships with 20,000 parts and ten years of daily readings, and again with 1,200 counters in doubt, for the fleet and for one ship. Each takes about 5 seconds and under 300 MB. Another run shares 20,000 jobs among 5,900 calls that are too few for them, in about a second. The last has 100,000 each of repeats, values for one moment and calls at one port, and takes a few seconds.

As a check on the claims themselves, generated fleets are played out hour by hour, with replaced counters, overhauls, bad swaps and wrong readings, and then on into their voyage plans. Each part's age, due time, port and printed row are compared with what happened.

To read the claims, start with `survey` and `make` in src/forecast.stet, and with src/forecast_promises.stet and src/one_ship.stet. Their terms are in src/forecast_rules.stet, src/counter_rules.stet, src/workshop_rules.stet and src/swaps.stet, and the lemmas are in src/proofs/.
